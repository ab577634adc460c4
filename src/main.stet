// The command. Only this module reads or writes anything.
import cli
import io
import system
import ./contact_rules { are_the_overlaps, are_the_shaves }
import ./disc
import ./mistake { Mistake }
import ./picture
import ./report
import ./review { Review }
import ./scene
import ./shot { Shot }
import ./simulation

// Fills a street with scooters that steer around scripted walkers, and reports what to review.
data Options {
  scene: cli.File,  // the street, flows and walkers, as JSON
  out: cli.File,    // where to save the SVG
  frame: Int?,      // draw just frame N, as a still
  clean: Bool,      // leave the review marks and the timeline out of the picture
}

Options is cli.Cli { scene as "SCENE", out as "-o --out FILE" }

fn choose_shot(frame: Int?, frame_count: Size) -> Shot {
  number = frame else return :animation
  if not (0 <= number < frame_count) { fail Mistake("--frame must be from 0 to {frame_count - 1}") }
  :still(number)
}

fn run(options: Options) {
  // The report is of the frames that were filmed, and the picture is drawn from those same frames
  // and marked with the same findings.
  claim before report.write(staged, frames, review) {
    (any scene.read(_) returned read { identical(read, staged) })
      and (any simulation.film(filmed) returned made {
        identical((filmed, made.frames), (staged, frames))
      })
      and (any picture.draw(drawn, shown, _, marked) returned _ {
        identical((drawn, shown), (staged, frames))
          and if marked is some(ringed) { identical(ringed, review) }
      })
      and are_the_overlaps(review.overlaps, staged.street, frames)
      and are_the_shaves(review.close_shaves, frames, disc.millimeters(staged.close_shave))
  }

  // That report is all that's printed, and that picture is what's saved.
  claim if succeeds {
    any report.write(_, _, _) returned text { io.printed() == text.bytes }
  }

  claim before io.save(_, saved, _) {
    any picture.draw(_, _, _, _) returned svg { saved == svg.bytes }
  }

  claim if succeeds { io.save returned _ }

  // Nothing is saved over the file that the scene was read from.
  claim before io.save(target, _, _) {
    any io.read(source, _) returned _ { io.is_same_file(source, target) returned false }
  }

  if io.is_same_file(options.scene.path(), options.out.path()) {
    fail cli.invalid("scooters", "--out would overwrite the scene")
  }

  staged = scene.read(io.read(options.scene.path()))
  shot = choose_shot(options.frame, staged.frame_count)
  taken = simulation.film(staged)
  review = Review.of(staged, taken)
  marked: Review? = if options.clean { none } else { review }
  io.save(options.out.path(), picture.draw(staged, taken.frames, shot, marked))
  io.write_stdout(report.write(staged, taken.frames, review))
}

fn main() -> u8 {
  options = cli.read<Options>("scooters") catch e { return cli.report(e) }
  run(options) catch failure {
    return match failure {
      Mistake(mistake) => io.report(1, "scooters: {system.unquoted_line(mistake.message)}")
      cli.Error(usage) => cli.report(usage)
      io.Error(reason) => io.report(2, "scooters: {reason}")
    }
  }

  0
}
