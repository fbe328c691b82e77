// An apprentice, who makes one sheet after another while nobody else is working. They use the same
// orders and tools as a person does.
import ./gesture { Gesture }
import ./hand { Hand, Tool }
import ./pulp { Pulp }
import ./status { Status }
import ./watermarks { Watermark }
import ./workshop { Order, Workshop, step_seconds }

type Job = give(Order) | rest(seconds: F32) | work(Tool, Gesture, seconds: F32) | let_drain

// `jobs` are what's left to do for this sheet, and `seconds` is the time spent on the first.
pub type Apprentice { jobs: List<Job>, sheet: Size = 0, seconds: F32 = 0 }
  claim every job in @jobs { job is not :work(:wire, _, _) | :give(:sign(_)) }

// The first sheet is begun at once, so that there's something to see.
pub fn Apprentice.new() -> Apprentice { Apprentice { jobs: forming(0) + showing() } }

// Goes back to work, beginning with whatever has been left on the mold.
pub fn Apprentice.resume(edit self, workshop: Workshop) {
  @seconds = 0
  @jobs = if workshop.phase_at_vat() is :bare { [] } else { [:give(:return_to_vat)] + showing() }
}

// Does a step's worth of work, and returns what the hand is doing.
pub fn Apprentice.step(edit self, edit workshop: Workshop) -> Hand {
  // They leave a person's drawing as it is, and never take up the one tool that could change it.
  claim identical(workshop.wiring.drawing, old workshop.wiring.drawing) and result.tool is not :wire
  claim identical(workshop.wiring.signature, old workshop.wiring.signature)

  if @jobs.is_empty() {
    @sheet += 1
    @jobs = preparing(@sheet, workshop) + forming(@sheet) + showing()
  }

  @seconds += step_seconds
  var hand = Hand {}
  is_done = match @jobs[0] {
    :give(order) => {
      workshop.obey(order)
      true
    }
    :rest(length) => @seconds >= length
    :let_drain => has_settled(workshop.status())
    :work(tool, gesture, length) => {
      hand = Hand { tool, at: gesture.place(@seconds / length, @seconds), is_pressed: true }
      @seconds >= length
    }
  }

  if is_done {
    _ = @jobs.remove(0)
    @seconds = 0
  }

  hand
}

// The last few puddles take a while, and hold too little to wait for.
fn has_settled(status: Status) -> Bool {
  status.phase is not :dipping and status.tally.floating == 0
}

// There are six pulps, seven watermarks and five ways to form a sheet, so it's 210 sheets before
// they come round together again.
fn preparing(sheet: Size, workshop: Workshop) -> List<Job> {
  var jobs: List<Job> = [:give(:return_to_vat), :give(:fill_vat(pulp_for(sheet)))]

  // Wires that a person drew are left alone.
  if workshop.wiring.figure is not :own {
    jobs.push(:give(:fit(Watermark.all[sheet % Watermark.all.size])))
  }

  jobs + [:rest(2)]
}

fn pulp_for(sheet: Size) -> Pulp { Pulp.all[sheet % Pulp.all.size] }

// A color that stands out against the pulp.
table jug_for(pulp: Pulp) -> Tool {
  :tide or :meadow  => :madder
  :ember or :cotton => :indigo
  :dusk             => :weld
  :night            => :cotton
}

fn forming(sheet: Size) -> List<Job> {
  jug = jug_for(pulp_for(sheet))
  dip: List<Job> = [:give(:dip), :rest(1.7)]
  flourish: List<Job> = match sheet % 5 {
    0 => [:work(:tilt, :sideways, 6), :work(:tilt, :to_and_fro, 5)]
    1 => [:work(:stir, :spiral, 4), :work(:tilt, :round, 5), :let_drain, :work(:drip, :wreath, 4.5)]
    2 => [
      :work(jug, :sweep(-30), 1.5),
      :rest(0.1),
      :work(jug, :sweep(32), 1.5),
      :rest(0.1),
      :work(:stir, :comb, 4),
      :work(:tilt, :sideways, 4),
    ]
    3 => [:work(jug, :wreath, 3), :work(:tilt, :round, 9)]
    else => [:work(:tilt, :to_and_fro, 6), :work(:drip, :rain, 7)]
  }

  dip + flourish
}

fn showing() -> List<Job> { [:let_drain, :rest(1), :give(:hold_to_light), :rest(8)] }
