import ./helpers { entry, said }

fn read(text: Str) -> Text { said(text) }

test read {
  `She was 5'6". Tall.`        => "She was five foot six. | Tall."
  "₦1960 or N5,000"            => "one thousand nine hundred and sixty naira or five thousand naira"
  "₦2.50, £0.01, $1.00"        => "two naira fifty kobo, one penny, one dollar"
  "$1 or $1m or €2.55 billion" => "one dollar or one million dollars or two point five five billion euros"
  "N500 naira for N 5"         => "five hundred naira for N five"
  "Send 50k to 2m people"      => "Send fifty thousand to two million people"
  "1500m in 1 min"             => "one thousand five hundred metres in one minute"
  "12.5% at 38°C. Go 80 km/h"  => "twelve point five percent at thirty-eight degrees Celsius. | Go eighty kilometres per hour"
  "A km away"                  => "A km away"
}

test "the author can pronounce the amount, the sign or the currency's name" {
  expect said("₦419", [entry("419", "four one nine")]) == "four one nine naira"
  expect said("₦2.50", [entry("₦", "NYE-ra")]) == "two point five zero NYE-ra"
  expect said("₦2.50", [entry("naira", "NYE-ra")]) == "two NYE-ra fifty kobo"
  expect said("5km", [entry("km", "kilo")]) == "five kilo"
}
