# Winter rates out of Frankfurt

currency EUR
divisor 6000 cm3 per kg
round weight up to 0.5 kg
cargo general, perishable, dangerous

route FRA -> JFK {
  minimum 75.00
  break 0 to 45 kg at 5.20
  break 45 to 100 kg at 4.10
  break 100 to 300 kg at 3.40
  break 300 kg and over at 2.85
  surcharge "Customs filing": 12.00
}

route FRA -> NBO {
  minimum 90.00
  break 0 to 100 kg at 6.80
  break 100 to 2000 kg at 4.95
}

surcharge "Fuel": 0.85 * weight
surcharge "Dangerous goods": max(60, 15% of freight) when cargo is dangerous
surcharge "Cool chain": 8 * ceil(actual_weight / 50 kg)
  when cargo is perishable and destination is NBO
