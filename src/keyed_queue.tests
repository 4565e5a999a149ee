type Name = ann | bob | cat | dan
type Level = Int where 0 <= it <= 3
type Step = set(Name, Level) | remove(Name)

test "it agrees with a list that's kept sorted" (steps: List<Step>, limit: Level) {
  var queue = KeyedQueue<Name, Int>.new(), model = List<(Name, Int)>()
  for step in steps {
    match step {
      :set(name, level) => {
        queue.set(name, level)
        model.retain(item => item.0 != name)
        model.push((name, level))
        model.sort_by(item => item.1)
      }
      :remove(name) => {
        queue.remove(name)
        model.retain(item => item.0 != name)
      }
    }

    expect queue.keys_up_to(limit) == model.filter(item => item.1 <= limit).map(item => item.0)
    expect queue.lowest_priority() == model.first().map(item => item.1)
    expect Name.all.all(name => queue.has(name) == model.any(item => item.0 == name))
  }
}
