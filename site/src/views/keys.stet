// The keyboard, with which the whole game can be played.
import widgets/shortcuts { Command }
import ../rules/reshaping { step_at }
import ../rules/spot { Move, Spot }
import ../state/game
import ../state/viewpoint

type Order =
  | plan(Move)
  | wait
  | drag
  | linger
  | hurry
  | leave_earlier
  | leave_later
  | walk
  | undo
  | clear
  | look(hours: Int)
  | play
  | chart
  | pan(Move)
  | find_her
  | zoom_in
  | zoom_out

const commands: List<Command<Order>> = [
  Command { id: :plan(:north), label: "Plan a step north", keys: "up" },
  Command { id: :plan(:south), label: "South", keys: "down" },
  Command { id: :plan(:west), label: "West", keys: "left" },
  Command { id: :plan(:east), label: "East", keys: "right" },
  Command { id: :plan(:northwest), label: "Northwest", keys: "q" },
  Command { id: :plan(:northeast), label: "Northeast", keys: "e" },
  Command { id: :plan(:southwest), label: "Southwest", keys: "z" },
  Command { id: :plan(:southeast), label: "Southeast", keys: "c" },
  Command { id: :wait, label: "Wait", keys: "w" },
  Command {
    id: :drag,
    label: "Pick up the step at the hour shown for the arrows to move, or drop it",
    keys: "d",
  },
  Command { id: :linger, label: "Linger at the hour shown", keys: "l" },
  Command { id: :hurry, label: "Hurry at the hour shown", keys: "h" },
  Command { id: :leave_earlier, label: "Leave an hour earlier", keys: "[" },
  Command { id: :leave_later, label: "Leave an hour later", keys: "]" },
  Command { id: :walk, label: "Walk, or stop", keys: "g" },
  Command { id: :undo, label: "Undo", keys: "backspace" },
  Command { id: :clear, label: "Cancel a drag, or clear the plan", keys: "escape" },
  Command { id: :look(-1), label: "An hour earlier", keys: "," },
  Command { id: :look(1), label: "An hour later", keys: "." },
  Command { id: :play, label: "Play the light", keys: "p" },
  Command { id: :chart, label: "Show the chart", keys: "m" },
  Command { id: :pan(:north), label: "Look north", keys: "shift+up" },
  Command { id: :pan(:south), label: "Look south", keys: "shift+down" },
  Command { id: :pan(:west), label: "Look west", keys: "shift+left" },
  Command { id: :pan(:east), label: "Look east", keys: "shift+right" },
  Command { id: :zoom_in, label: "Closer", keys: "plus" },
  Command { id: :zoom_out, label: "Further", keys: "-" },
  Command { id: :find_her, label: "Go to her", keys: "f" },
]

// Whether holding its key gives an order again. An Escape may be held over from closing a dialog.
table repeats(order: Order) -> Bool {
  :plan(_) or :wait or :undo or :look(_) or :pan(_) or :zoom_in or :zoom_out => true
  :linger or :hurry or :leave_earlier or :leave_later                        => true
  :drag or :walk or :clear or :play or :chart or :find_her                   => false
}

var listener = shortcuts.Listener()

pub fn press(event: KeyEvent) {
  order = @listener.press(event, commands) else return
  if event.repeat and not repeats(order) { return }
  match order {
    :plan(move) => if game.dragged_to is some(spot) {
      nudge(spot.after(move))
    } else {
      plan_step(move)
    }
    :wait => game.plan_wait()
    :drag => if game.dragged_to is none { pick_up() } else { game.drop_draft() }
    :linger => game.linger()
    :hurry => game.hurry()
    :leave_earlier => game.leave_earlier()
    :leave_later => game.leave_later()
    :walk => game.walk_or_stop()
    :undo => game.undo()
    :clear => if game.has_draft { game.cancel_draft() } else { game.clear_plan() }
    :look(hours) => game.look_ahead(game.hours_ahead + hours)
    :play => game.play_or_pause()
    :chart => viewpoint.toggle_chart()
    :pan(way) => viewpoint.pan(way)
    :find_her => viewpoint.move_map(:find_her)
    :zoom_in => viewpoint.zoom_in()
    :zoom_out => viewpoint.zoom_out()
  }
}

fn plan_step(move: Move) {
  game.plan_to(game.route_end.after(move))
  viewpoint.point_at(none)
  viewpoint.move_map(:step_by_keys(game.route_end))
}

// A slider that had the focus would keep the arrows.
fn pick_up() {
  game.pick_up(step_at(game.expedition.plan.moves(), game.hours_ahead) else return)
  nudge(game.dragged_to else return)
  Window.focus("map")
}

fn nudge(spot: Spot) {
  game.drag_to(spot)
  viewpoint.move_map(:step_by_keys(spot))
}

pub view KeyList() { <shortcuts.Sheet commands={commands}/> }
