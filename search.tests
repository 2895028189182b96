import ./helpers { devices_of }

test "equal devices are dealt out in turn" {
  expect propose(devices_of([2, 2, 2, 2]), [16, 16, 16]) == [0, 1, 2, 0]
}

test "small devices even out the large ones, whatever their order" {
  expect propose(devices_of([1, 3, 4, 2, 2]), [16, 16, 16]) == [1, 1, 0, 2, 2]
}

test "a device goes only where its phase's own rating allows" {
  expect propose(devices_of([9, 9, 21, 4]), [5, 20, 5]) == [1, 1, none, 0]
}
