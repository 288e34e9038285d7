type Color = Int where 0 <= it < 3
type Index = Int where 0 <= it < 8

// Each step takes an index out of its list, or if it's in none, adds it to that color's.
test "chains agree with plain lists" (steps: List<(Color, Index)>) {
  var chains = Chains<Int>.new(), plain = List.filled(3, List<Int>())
  for (color, index) in steps {
    if plain.find_where(list => list.has(index)) is some(key) {
      chains.remove(key, index)
      plain[key].retain(other => other != index)
    } else {
      chains.add(color, index)
      plain[color].push(index)
    }

    for key, list in plain {
      var listed: List<Int> = [99]
      chains.list_into(key, edit listed)
      expect listed[0] == 99 and listed[1..] == list and chains.first(key) == list.first()
      expect chains.has(key) == not list.is_empty() and chains.keys().has(key) == chains.has(key)
    }
  }
}
