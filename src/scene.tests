import ./spark { SparkX }

test "a new spark can be seen wherever it hangs, at any size" (x: SparkX, columns: u8, rows: u8) {
  var frame = Frame.new((Int(columns) + 1, rows / 4 + 1))
  var scene = Scene.new(frame.columns, frame.rows)
  scene.spark(Spark.new(x, 200, 0), 0)
  scene.picture.paint(edit frame)
  expect frame.text().contains("▾")
}
