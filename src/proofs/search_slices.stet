// Why it makes no difference how the search's steps are sliced.
part of search

fn Search.stepped(self) -> Search {
  var next = copy self
  if not next.is_done() { next.step() }
  next
}

pub proof fn steps_add_up(search: Search, first: Int, second: Int) {
  require first >= 0, second >= 0
  claim search.after_steps(first).after_steps(second) == search.after_steps(first + second)
}

proof fn done_stays_done(search: Search, count: Int) {
  claim if search.is_done() { search.after_steps(count) == search }
}
