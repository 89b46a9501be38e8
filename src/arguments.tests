fn outage(text: Str) -> Outage? { Down.read(text)?.outage }

test outage {
  "4"       => Outage { sensor: 3, first: 1, last: none }
  "4:10"    => Outage { sensor: 3, first: 10, last: 10 }
  "4:10-20" => Outage { sensor: 3, first: 10, last: 20 }
  "4:10-"   => Outage { sensor: 3, first: 10, last: none }
  "0"       => none
  "4:"      => none
  "4:0-5"   => none
  "4:20-10" => none
}
