import ./actions { endorsed_by }

// The claims only tell none, one and more apart.
test "each supporting employer is counted once, however many there are" {
  expect Progress(endorsed_by(["ann", "bo", "cy", "di"])).employers == 1
  expect Progress(endorsed_by(["ann", "bo", "cy", "ed"])).employers == 2
  expect Progress(endorsed_by(["ann", "bo", "cy", "ed", "flo"])).employers == 3
}
