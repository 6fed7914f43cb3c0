const tide = Tide { stride: 2, waves: 2, reach: 3 }

expect frame_at(120, tide) == Frame { turn: 1, walked: 0.5, washed: 0.0 }
expect frame_at(1480, tide) == Frame { turn: 2, walked: 1.0, washed: 0.5 }
expect frame_at(2540, tide) == Frame { turn: 3, walked: 0.25, washed: 0.0 }

test "the playhead shows the newest step at full length, and hurries otherwise" {
  expect chase(500, 2, tide, 10) == 510
  expect chase(500, 3, tide, 10) == 550
  expect chase(500, 1, tide, 10) == 450
  expect chase(240, 2, tide, 10) == 250
}
