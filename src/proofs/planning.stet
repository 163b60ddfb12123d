// Why the scheduler's idea of downstream agrees with the pipe map.
part of planning

// Each manhole's task points back to the task of the manhole that it's linked to.
spec fn is_linked(order: [Text], next_below: Map<Text, Text>, tasks: [Task]) -> Bool {
  tasks.size == order.size and order.all_distinct(id => id) and every i in 0..order.size {
    if next_below.get(order[i]) is some(next) {
      tasks[i].below is some(below) and below < i and order[below] == next
    }
  }
}

proof fn tasks_follow_map(
  map: PipeMap,
  order: [Text],
  next_below: Map<Text, Text>,
  tasks: [Task],
  i: Int,
  j: Int,
  steps: Size,
) {
  require is_linked(order, next_below, tasks), 0 <= i < order.size, 0 <= j < order.size
  require every upper in order {
    every n: Size {
      pipes.is_on_the_way(map, upper, next_below.get(upper), order[j], n)
    }
  }

  claim if pipes.drains(map, order[i], order[j], steps) { schedule.is_below(tasks, j, i) }
  decreases i

  if steps > 0 and tasks[i].below is some(below) and below < i {
    tasks_follow_map(map, order, next_below, tasks, below, j, steps - 1)
  }
}
