// Small braille, drawn in the color of the text around it.
import ./braille { Column, Letter }

pub view Glyph(letter: Letter) {
  <svg class="glyph" viewBox="0 0 20 30" aria-hidden="true">
    <Dots column={letter.left} x={5}/>
    <Dots column={letter.right} x={15}/>
  </svg>
}

view Dots(column: Column, x: Int) {
  for row, is_raised in column.rows() key row {
    <circle
      class.raised={is_raised}
      cx={x}
      cy={5 + 10 * row}
      r={if is_raised { 4.0 } else { 1.5 }}
    />
  }
}
