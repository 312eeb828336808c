// The jobs that are ready at one instant, in order of submission, and the first that would fit.
import ./min_tree { MinTree, unset }
import ./named_jobs { NamedJob }
import ./nodes { NodeCount }
import ./queue { Waiter }

pub data Place {
  position: Size,
  wants: NodeCount? = none,  // This is none unless the job is ready.
  held: Size = 0,            // the idle nodes that are held for it
}

// How many free nodes it takes to start the job.
fn Place.need(self) -> Int {
  if @wants is some(wanted) { wanted - @held } else { unset }
}

// A job can use the free nodes and those that are held for it.
pub spec fn Place.would_fit(self, free: Int) -> Bool {
  @wants is some(wanted) and wanted <= free + @held
}

// A job's number is its index in the timeline's jobs, and its position is its rank by submission.
pub type Lineup {
  pub readonly places: List<Place>,  // by number
  pub readonly numbers: List<Size>,  // by position
  needs: MinTree,                    // by position

  // A hold changes a run of nodes at a time, so `needs` only hears of a job when the next one
  // changes.
  unsettled: Size? = none,
}
  claim @numbers.size == @places.size and @places.size <= @needs.width
  claim every position, number in @numbers { @places.get(number)?.position == some(position) }
  claim every number, place in @places { @numbers.get(place.position) == some(number) }
  claim every number, place in @places {
    @unsettled == some(number) or @needs.number_at(place.position) == place.need()
  }
  claim every position in @places.size..@needs.width { @needs.number_at(position) == unset }

pub spec fn Lineup.has(self, waiter: Waiter) -> Bool {
  @places.get(waiter.job)?.wants == some(waiter.node_count)
}

pub spec fn Lineup.held_for(self, job: Int) -> Int { @places.get(job)?.held else 0 }

// Whether the numbers are those of these jobs, by submission and then by name.
pub spec fn are_in_order(numbers: [Size], jobs: [NamedJob]) -> Bool {
  numbers.size == jobs.size
    and (every number in numbers { number < jobs.size })
    and every j in 0..numbers.size {
      every i in 0..j { is_no_later(jobs[numbers[i]], jobs[numbers[j]]) }
    }
}

pub spec fn is_no_later(a: NamedJob, b: NamedJob) -> Bool {
  (first, second) =
    (a.proof_row.submission?.at.second else 0, b.proof_row.submission?.at.second else 0)
  first < second or (first == second and a.name <= b.name)
}

pub fn Lineup.new(jobs: [NamedJob]) -> Lineup {
  claim are_in_order(result.numbers, jobs)
  claim every place in result.places { place.wants is none and place.held == 0 }

  var numbers = List.filled_by(jobs.size, number => Size(number))
  numbers.sort_by(number => (jobs[number].submission?.at.second else 0, jobs[number].name[..]))
  var places = List.filled(jobs.size, Place { position: 0 })
  for position, number in numbers { places[number].position = position }

  Lineup { places, numbers, needs: MinTree(jobs.size) }
}

pub fn Lineup.join(edit self, waiter: Waiter) {
  claim not (old self).has(waiter)
  claim every other: Waiter { @has(other) == (other == waiter or (old self).has(other)) }
  claim every job: Int { @held_for(job) == (old self).held_for(job) }

  place = @places[waiter.job]
  if place.wants is not none { panic("a job became ready twice") }
  @update(waiter.job, Place { ..place, wants: waiter.node_count })
}

pub fn Lineup.leave(edit self, waiter: Waiter) {
  claim (old self).has(waiter)
  claim every other: Waiter { @has(other) == (other != waiter and (old self).has(other)) }
  claim every job: Int { @held_for(job) == (old self).held_for(job) }

  place = @places[waiter.job]
  if place.wants != waiter.node_count { panic("a job stopped being ready before it began") }
  @update(waiter.job, Place { ..place, wants: none })
}

pub fn Lineup.add_held(edit self, job: Size, nodes: Int) {
  claim every waiter: Waiter { @has(waiter) == (old self).has(waiter) }
  claim every other: Int {
    @held_for(other) == (old self).held_for(other) + if other == job { nodes } else { 0 }
  }

  place = @places[job]
  @update(job, Place { ..place, held: place.held + nodes })
}

fn Lineup.update(edit self, job: Size, place: Place) {
  proved require @places.get(job)?.position == some(place.position)
  claim @places == (old @places).with_item_at(job, place)

  if @unsettled != job { @settle() }
  @unsettled = job
  @places[job] = place
}

fn Lineup.settle(edit self) {
  claim @unsettled is none

  job = @unsettled else return
  @needs.set(@places[job].position, @places[job].need())
  @unsettled = none
}

pub spec fn Lineup.is_first_to_fit(self, first: Size?, free: Int) -> Bool {
  (if first is some(job) { job < @places.size and @places[job].would_fit(free) })
    and every place in @places {
      if place.would_fit(free) {
        first is some(job) and @places[job].position <= place.position
      }
    }
}

pub fn Lineup.first_to_fit(edit self, free: Size) -> Size? {
  claim (old self).is_first_to_fit(result, free)

  @settle()
  @numbers[try @needs.first_at_most(free)]
}
