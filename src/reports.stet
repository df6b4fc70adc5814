// The words that the keeper prints.
import ./zone_file { Broken }

// Returns a line for each problem, in the form that editors can jump to.
pub fn problems(file: Str, broken: Broken) -> Text {
  lines = broken.problems.map(problem => {
    place = if problem.line is some(line) { "{file}:{line}" } else { "{file}" }
    "{place}: {problem.message}"
  })

  lines.join("\n")
}
