// The little drawings, as SVG for the cards.
import ../art/catalog
import ../art/shapes { Drawing, Shape }
import ../pictures { Address, Kind, Picture }

pub view DrawnPicture(picture: Picture) {
  <Drawn drawing={catalog.drawing_of(picture)} label={picture.label}/>
}

pub view Drawn(drawing: Drawing, label: Str) {
  <svg class="drawn" viewBox="0 0 100 100" role="img" aria-label={label} stroke-linejoin="round">
    for k, shape in drawing key k { <DrawnShape shape={shape}/> }
  </svg>
}

view DrawnShape(shape: Shape) {
  (red, green, blue) = (shape.color >> 16, (shape.color >> 8) & 255, shape.color & 255)
  Shape { a, b, c, d, .. } = shape

  <g
    fill="rgb({red} {green} {blue})"
    stroke="rgb({red} {green} {blue})"
    stroke-width={shape.margin * 2}
  >
    match shape.form {
      :oval => <ellipse cx={a.x} cy={a.y} rx={b.x} ry={b.y}/>
      :polygon => <polygon points="{a.x},{a.y} {b.x},{b.y} {c.x},{c.y} {d.x},{d.y}"/>
    }
  </g>
}

// An address's three pictures, with their names.
pub view DrawnAddress(address: Address, ...div) {
  <div class="address" ...>
    for kind in Kind.all {
      <figure>
        <DrawnPicture picture={address.picture(kind)}/>
        <figcaption aria-hidden="true">{address.picture(kind).label}</figcaption>
      </figure>
    }
  </div>
}
