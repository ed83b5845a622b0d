fn message(problem: Problem) -> Text { "{problem}" }

test message {
  :bad_item_count(-1)     => "the item count has to be from 0 to 4294967295, but is -1"
  :bad_worker_count(0)    => "the worker count has to be from 1 to 1000000, but is 0"
  :no_such_item(6)        => "the plan has no item 6"
  :no_such_worker(3)      => "the plan has no worker 3"
  :same_item(2)           => "item 2 isn't compared with itself"
  :bad_position(99)       => "position 99 is outside the worker's walk"
  :already_dropped_out(1) => "worker 1 has already dropped out"
  :no_survivor            => "no worker would be left to take the unfinished pairs"
  :repeated_worker(4)     => "worker 4 has more than one report"
  :bad_speed(-1)          => "a speed has to be from 0 to 4294967295, but is -1"
  :no_speed               => "no worker has reported a speed above 0"
  :not_dropped_out(3)     => "worker 3 isn't dropped out"
}
