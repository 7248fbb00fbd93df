// A row is one number for each of a vector's 16 lanes.

pub const lanes = 16

pub type Lane = Int where 0 <= it < lanes
pub type Row = [F32; lanes]

pub const zeros: Row = [0.0; lanes]

// Where the lanes are, if they're 4 x 4 cells, line by line.
pub const lane_columns: Row = [0, 1, 2, 3, 0, 1, 2, 3, 0, 1, 2, 3, 0, 1, 2, 3]
pub const lane_rows: Row = [0, 0, 0, 0, 1, 1, 1, 1, 2, 2, 2, 2, 3, 3, 3, 3]

// Adds the lanes by halves, which takes four vector steps and not sixteen scalar ones.
pub inline fn total(row: Row) -> F32 {
  spec even = (row[0] + row[8] + (row[4] + row[12])) + (row[2] + row[10] + (row[6] + row[14]))
  spec odd = (row[1] + row[9] + (row[5] + row[13])) + (row[3] + row[11] + (row[7] + row[15]))
  claim identical(result, even + odd)

  var eight = [F32(0); 8], four = [F32(0); 4]
  for k in 0..8 { eight[k] = row[k] + row[k + 8] }
  for k in 0..4 { four[k] = eight[k] + eight[k + 4] }
  (four[0] + four[2]) + (four[1] + four[3])
}

// Unlike `max`, this has no rule for a NaN, so it's one instruction.
pub inline fn larger(a: F32, b: F32) -> F32 {
  if a > b { a } else { b }
}
