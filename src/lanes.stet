// The two airports of a route or a shipment, by which a shipment finds its route.
pub data Lane { origin: Text, destination: Text }

pub fn Lane.text(self) -> Text { "{@origin} -> {@destination}" }
