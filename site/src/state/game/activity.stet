// The hour that's shown, and the two things that run by themselves: playing the light, and walking.
part of game

pub const step_time = 150ms

// Playing runs the preview forward, and only walking spends her time.
type Activity = idle | playing | walking

var activity = Activity.idle

pub live is_walking = @activity == :walking
pub live is_playing = @activity == :playing

// How far into the future the map is looking. A draft may shorten the timeline for a while.
var chosen_hour = @expedition.plan.size()
pub live hours_ahead = min(@chosen_hour, @furthest_ahead)
live furthest_ahead = hours_covered(@shown.plan.size())

pub fn look_ahead(hours: Int) {
  claim leaves_her_alone(old @expedition, @expedition) and starts_no_walk(old @activity, @activity)

  @activity = :idle
  @chosen_hour = hours.clamp(0, @furthest_ahead)
}

pub fn play_or_pause() {
  claim leaves_her_alone(old @expedition, @expedition) and starts_no_walk(old @activity, @activity)

  @activity = if @activity == :playing { :idle } else { :playing }
}

task play {
  run while @is_playing

  if @hours_ahead == @furthest_ahead { @chosen_hour = 0 }
  while @hours_ahead < @furthest_ahead {
    await sleep(step_time)
    @chosen_hour += 1
  }

  @activity = :idle
}

pub action walk_or_stop() {
  skip if running

  // She walks the plan that's shown.
  drop_draft()
  if @is_walking {
    stop_walking()
  } else if not @expedition.plan.is_empty() and not @expedition.explorer.is_stranded() {
    if not @plan_end.is_stranded() or await accepts_stranding() { @activity = :walking }
  }
}

fn stop_walking() {
  if @is_walking { @activity = :idle }
}

// A slider that's still held can change the plan behind the question, and a yes doesn't cover that.
fn accepts_stranding() -> Bool {
  asked_about = copy @preview
  is_accepted = await dialog.confirm(
    "This walk will empty her suit",
    detail: news.of_stranding(@moon, @expedition.refuge_after_plan(@moon)),
    accept: "Walk anyway",
    decline: "Keep planning",
    is_destructive: true,
  )

  is_accepted and @preview == asked_about
}

task walk {
  run while @is_walking

  // The sun needs a moment to swing back to the present.
  if replace(edit @chosen_hour, 0) > 1 { await sleep(step_time * 2) }
  while not @expedition.plan.is_empty() and not @expedition.explorer.is_stranded() {
    await sleep(step_time)
    was_complete = @expedition.is_complete(@moon)
    take_step()
    if @expedition.is_complete(@moon) and not was_complete { break }
  }

  @activity = :idle
}
