// Why a call was refused. A call that's refused changes nothing.

import ./blocks { max_count }
import ./layout { max_worker_count }
import ./portions { max_speed }

pub type Problem =
  | bad_item_count(Int)
  | bad_worker_count(Int)
  | no_such_item(Int)
  | no_such_worker(Int)
  | same_item(Int)
  | bad_position(Int)
  | already_dropped_out(Int)
  | no_survivor
  | repeated_worker(Int)
  | bad_speed(Int)
  | no_speed
  | not_dropped_out(Int)

Problem is Shown {
  fn text(self) -> Text {
    match self {
      :bad_item_count(count) => "the item count has to be from 0 to {max_count}, but is {count}"
      :bad_worker_count(count) => {
        "the worker count has to be from 1 to {max_worker_count}, but is {count}"
      }
      :no_such_item(item) => "the plan has no item {item}"
      :no_such_worker(worker) => "the plan has no worker {worker}"
      :same_item(item) => "item {item} isn't compared with itself"
      :bad_position(position) => "position {position} is outside the worker's walk"
      :already_dropped_out(worker) => "worker {worker} has already dropped out"
      :no_survivor => "no worker would be left to take the unfinished pairs"
      :repeated_worker(worker) => "worker {worker} has more than one report"
      :bad_speed(speed) => "a speed has to be from 0 to {max_speed}, but is {speed}"
      :no_speed => "no worker has reported a speed above 0"
      :not_dropped_out(worker) => "worker {worker} isn't dropped out"
    }
  }
}
