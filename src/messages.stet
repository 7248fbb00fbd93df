// What the command says on standard error: why it gave up, or what it warns of.
import io
import system
import ./density { NoDensity }
import ./flags { Margin }
import ./format { fixed }
import ./profile { Profile }

pub const program_name = "terrain-correct"

pub data Failure { exit_code: u8, message: Text }

// Returns the exit code.
pub fn Failure.report(self) -> u8 {
  io.report(@exit_code, "{system.unquoted_line(program_name)}: {system.unquoted_line(@message)}")
}

pub fn no_density(problem: NoDensity, margin: Margin, picked: Profile) -> Failure {
  (source, group) = match picked {
    :whole_survey => ("", "survey")
    :only(_) => (" from the profile", "profile")
  }

  reason = match problem {
    :too_few(count) => "it takes {density.fewest_samples} stations that are at least {margin} m (--margin) from the grid's edge and from gaps, and the {group} has {count}"
    :same_height => "the stations' heights don't vary enough"
    :impossible(value) => "the best fit is {fixed(value, 3)} g/cm3, which no rock has"
  }

  Failure {
    exit_code: 1,
    message: "can't choose a density{source}: {reason}. Give one with --density",
  }
}

pub type Warning =
  | other_datum(file: Text, mean_rise: F64)
  | unusual_rock(F64)
  | uncertain_density(F64)

pub fn warn(warning: Warning) {
  text = match warning {
    :other_datum(file, mean) => "{file}: its mean height above the main grid is {fixed(mean, 1)} m. Check that both have the same datum"
    :unusual_rock(rock) => "{fixed(rock, 3)} g/cm3 is unusual for rock. A buried body or a regional trend may follow the hills"
    :uncertain_density(amount) => "the density is uncertain by {fixed(amount, 2)} g/cm3. Check the heights and readings, or use stations with more relief"
  }

  io.print_error("{program_name}: warning: {text}")
}
