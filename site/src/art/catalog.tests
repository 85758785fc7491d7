import shading { vec2 }

test "each picture has a drawing of its own, which stays inside its square" {
  drawings = Picture.all.map(drawing_of)
  for k, drawing in drawings {
    expect not drawings[..k].has(drawing)
    for along in 0..=100 {
      t = F32(along)
      edges = [vec2(t, 0), vec2(t, 100), vec2(0, t), vec2(100, t)]
      expect drawing.all(shape => edges.all(point => shape.distance(point) > 0))
    }
  }
}
