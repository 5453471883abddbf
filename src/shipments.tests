import server/scenarios { CommandResult }
import ./harness { header, run_price, usual_tariff }

fn reason_for(row: Str) -> Text {
  match read(header + row)[0].content {
    :shipment(_) => "valid"
    :invalid(reason) => reason
  }
}

test "a spreadsheet's export is read, whatever its order, case and spacing" {
  text = "\u{feff}Cargo,Note,ID,Origin,Destination, Weight_kg ,Volume_m3\r\n"
    + ",,,,,,\r\n"
    + "General,\"two\r\nlines\",\"A,1\",fra, jfk ,12.5,0.25\r\n"
    + "general,,,FRA,JFK,1,1\r\n"

  lane = Lane { origin: "FRA", destination: "JFK" }
  shipment = Shipment { id: "A,1", lane, cargo: "general", weight: 12.5, volume: 0.25 }
  expect read(text) == [
    Row { line: 3, content: :shipment(shipment) },
    Row { line: 5, content: :invalid("id is blank") },
  ]
}

test "a row that makes no sense has a reason" {
  expect reason_for("A,FRA,JFK,general,1,0") == "valid"
  expect reason_for("A,FRA,JFK,general,1\u{a0},0") == "valid"
  expect reason_for("A,FRA,JFK,general,0,1") == "weight_kg has to be more than 0"
  expect reason_for("A,FRA,JFK,general,-5,1") == "weight_kg '-5' is negative"
  expect reason_for("A,FRA,JFK,general,5 kg,1") == "weight_kg '5 kg' isn't a number"
  expect reason_for("A,FRA,JFK,general,1e99,1") == "weight_kg '1e99' is too large"
  expect reason_for("A,FRA,JFK,general,1.0005,1")
    == "weight_kg '1.0005' has more than 3 decimal places"
  expect reason_for("A,FRA,JFK,general,1,") == "volume_m3 is blank"
  expect reason_for("A,FRA,JFK,general,1,200,1") == "the row has 7 cells, but the header has 6"
  expect reason_for("A") == "the row has 1 cell, but the header has 6"
}

test "a row is read just when it has as many cells as the header, whatever its last cells hold" {
  width = each(6..=9)
  size = each(6..=11)
  last_cells = each("", " ", "1")
  text = "{header.trim()}{",notes".repeat(width - 6)}\n"
    + "A,FRA,JFK,general,1,200{",{last_cells}".repeat(size - 6)}\n"

  content = read(text)[0].content
  if size == width {
    expect content is :shipment(_)
  } else {
    expect content == :invalid("the row has {size} cells, but the header has {width}")
  }
}

test "a weight with a comma isn't priced, even if the row's last cell is blank" with scenarios {
  row = "A1,FRA,JFK,general,1,200,0.5,\n"
  expect run_price(usual_tariff, "{header.trim()},notes\n{row}") == CommandResult {
    exit_code: 3,
    stdout: "Priced 0 of 1 shipment\n",
    stderr: "s.csv:2: not priced: the row has 8 cells, but the header has 7\n",
  }
}

test "a file with a wrong header or broken quotes is refused whole" {
  expect read("") fails Unreadable { line: 1, reason: "the file is empty" }
  expect read("id,origin\n") fails Unreadable {
    line: 1,
    reason: "there's no column named destination",
  }

  expect read("ID," + header) fails Unreadable {
    line: 1,
    reason: "there's more than one column named id",
  }

  expect read(header + "A,FRA,JFK,general,1,1\n\"B,FRA\n") fails Unreadable {
    line: 3,
    reason: "a quote isn't closed",
  }
}

expect read(header) == []

fn with_discount(cell: Str) -> Content {
  read(" Discount_Percent ,{header}{cell},A,FRA,JFK,general,1,0")[0].content
}

fn discount_in(cell: Str) -> Percentage? {
  :shipment(shipment) = with_discount(cell) else return none
  shipment.discount
}

test "a discount is read like the other numbers, and may have % straight after it" {
  expect discount_in(each("7.5", "7.50%", " 7.5000%\u{a0}", "75E-1", "75E-1%")) == 7.5
  expect discount_in("0.01") == 0.01
  expect discount_in("100%") == 100
}

test "a row with a blank or zero discount is read as if there were no such column" {
  expect with_discount(each("", " \u{a0}", "0", "0.00%"))
    == read("{header}A,FRA,JFK,general,1,0")[0].content
}

test "any other discount gets a reason that names the column" {
  (cell, complaint) = each(
    ("100.01", "is more than 100"),
    ("1e99%", "is too large"),
    ("-5", "is negative"),
    ("7.125%", "has more than 2 decimal places"),
    ("ten", "isn't a number"),
    ("%", "isn't a number"),
    ("%5", "isn't a number"),
    ("5 %", "isn't a number"),
    ("5%%", "isn't a number"),
  )

  expect with_discount(cell) == :invalid("discount_percent '{cell}' {complaint}")
}
