// The jobs that are ready at one instant, in order of submission, and the first that would fit.
import ./history { NamedJob }
import ./min_tree { MinTree, unset }
import ./nodes { NodeCount }
import ./queue { Waiter }

pub data Place {
  position: Size,
  wants: NodeCount? = none,  // This is none unless the job is ready.
  held: Int = 0,             // the idle nodes that are held for it
}

// How many free nodes it takes to start the job.
fn Place.need(self) -> Int {
  if @wants is some(wanted) { wanted - @held } else { unset }
}

// A job's number is its position in the timeline's jobs.
pub type Lineup {
  pub readonly places: List<Place>,  // by number
  numbers: List<Size>,               // by position
  needs: MinTree,                    // by position

  // A hold changes a node at a time, so `needs` only hears of a job when the next one changes.
  unsettled: Size? = none,
}

pub fn Lineup.new(jobs: [NamedJob]) -> Lineup {
  var numbers = List.filled_by(jobs.size, number => Size(number))
  numbers.sort_by(number => (jobs[number].job.submission?.at.second else 0, jobs[number].name[..]))
  var places = List.filled(jobs.size, Place { position: 0 })
  for position, number in numbers { places[number].position = position }
  Lineup { places, numbers, needs: MinTree(jobs.size) }
}

pub fn Lineup.join(edit self, waiter: Waiter) {
  place = @places[waiter.job]
  if place.wants is not none { panic("a job became ready twice") }
  @update(waiter.job, Place { ..place, wants: waiter.node_count })
}

pub fn Lineup.leave(edit self, waiter: Waiter) {
  place = @places[waiter.job]
  if place.wants != waiter.node_count { panic("a job stopped being ready before it began") }
  @update(waiter.job, Place { ..place, wants: none })
}

pub fn Lineup.add_held(edit self, job: Size, nodes: Int) {
  place = @places[job]
  @update(job, Place { ..place, held: place.held + nodes })
}

fn Lineup.update(edit self, job: Size, place: Place) {
  if @unsettled != job { @settle() }
  @unsettled = job
  @places[job] = place
}

fn Lineup.settle(edit self) {
  job = @unsettled else return
  @needs.set(@places[job].position, @places[job].need())
  @unsettled = none
}

// A job can use the free nodes and those that are held for it.
pub fn Lineup.first_to_fit(edit self, free: Size) -> Size? {
  @settle()
  @numbers[try @needs.first_at_most(free)]
}
