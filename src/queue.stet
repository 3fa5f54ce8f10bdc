// The dictionaries that wait for room to start, each named by its position in the config.

// How often to look for room. A helper that goes makes a check due at once.
const check_interval = 1s

pub type Queue {
  pub readonly room_wait: Duration,
  pub readonly order: List<Int> = [],
  pub readonly first_since: MonotonicTime = MonotonicTime.distant_past(),
  next_check: MonotonicTime = MonotonicTime.distant_past(),
  newcomers: List<Int> = [],
}
  claim every method except [update] { @order == old @order and @first_since == old @first_since }
  claim every method { @room_wait == old @room_wait }

pub fn Queue.new(room_wait: Duration) -> Queue { Queue { room_wait } }

pub fn Queue.first(self) -> Int? { @order.first() }

// Has the dictionary join at the back, keep its place or leave.
pub fn Queue.update(edit self, dictionary: Int, is_waiting: Bool, now: MonotonicTime) {
  // Nobody else joins, leaves or changes places, so nobody is overtaken.
  claim @order
    == if not is_waiting {
      (old @order).filter(each => each != dictionary)
    } else if (old @order).has(dictionary) {
      old @order
    } else {
      old @order + [dictionary]
    }

  claim every other: Int {
    @order.has(other) == if other == dictionary { is_waiting } else { (old @order).has(other) }
  }

  // A dictionary's time begins when it becomes first, and nothing behind it begins that again.
  claim @first_since == if @order.first() == (old @order).first() { old @first_since } else { now }

  if is_waiting == @order.has(dictionary) { return }
  was_first = @first()
  if is_waiting {
    @order.push(dictionary)
    @newcomers.push(dictionary)
  } else {
    @order.retain(each => each != dictionary)
    @newcomers.retain(each => each != dictionary)
  }

  if @first() != was_first {
    @first_since = now
    @next_check = now
  }
}

// Returns those who have joined since the last call, and are still waiting.
pub fn Queue.take_newcomers(edit self) -> List<Int> { replace(edit @newcomers, []) }

// Whether the first has waited for as long as it has to.
pub fn Queue.is_overdue(self, now: MonotonicTime) -> Bool { now >= @first_since + @room_wait }

// When to see whether the first may start.
pub fn Queue.deadline(self) -> MonotonicTime? {
  if @order.is_empty() { none } else { min(@next_check, @first_since + @room_wait) }
}

pub fn Queue.is_check_due(self, now: MonotonicTime) -> Bool {
  claim if not @order.is_empty() and now >= @first_since + @room_wait { result }

  @deadline() is some(time) and now >= time
}

pub fn Queue.check_now(edit self, now: MonotonicTime) { @next_check = now }

pub fn Queue.check_later(edit self, now: MonotonicTime) { @next_check = now + check_interval }
