// Takes a pass over a grid that's in memory.
import parallel
import ./area
import ./pass { Plan, Tally, Workspace }

pub fn in_memory(plan: Plan, heights: [F32]) -> Tally {
  strips = parallel.filled_by(area.areas_down(plan.ground), row => {
    var workspace = Workspace()
    List.filled_by(area.areas_across(plan.ground), column => {
      workspace.square.load(plan.ground, column, row, (from, edit line) => {
        line.copy_from(heights[from..from + line.size])
      })

      workspace.visit(plan)
    })
  })

  var tally = Tally(plan)
  for strip in take strips {
    for found in take strip { tally.add(found) }
  }

  tally
}
