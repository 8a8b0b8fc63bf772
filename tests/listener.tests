// Works out the value as a listener would, with its own list of words.
pub fn heard(spoken: Str) -> Int {
  units = "zero one two three four five six seven eight nine ten eleven twelve thirteen fourteen fifteen sixteen seventeen eighteen nineteen".words()
    .list()
  decades = "- - twenty thirty forty fifty sixty seventy eighty ninety".words().list()
  powers = "- thousand million billion trillion".words().list()
  var total = 0, group = 0
  for word in spoken.replace("-", " ").words() {
    if units.find(word) is some(value) {
      group += value
    } else if decades.find(word) is some(value) {
      group += 10 * value
    } else if powers.find(word) is some(power) {
      (total, group) = (total + group * 1000.pow(power), 0)
    } else if word == "hundred" {
      group *= 100
    } else {
      expect word == "and"
    }
  }

  total + group
}
