test column {
  :blank, :left          => "blank, no dots"
  :blank, :right         => "blank, no dots"
  :top, :left            => "top dot (dot 1)"
  :top, :right           => "top dot (dot 4)"
  :middle, :left         => "middle dot (dot 2)"
  :middle, :right        => "middle dot (dot 5)"
  :bottom, :left         => "bottom dot (dot 3)"
  :bottom, :right        => "bottom dot (dot 6)"
  :top_middle, :left     => "top and middle dots (dots 1-2)"
  :top_middle, :right    => "top and middle dots (dots 4-5)"
  :top_bottom, :left     => "top and bottom dots (dots 1-3)"
  :top_bottom, :right    => "top and bottom dots (dots 4-6)"
  :middle_bottom, :left  => "middle and bottom dots (dots 2-3)"
  :middle_bottom, :right => "middle and bottom dots (dots 5-6)"
  :full, :left           => "top, middle and bottom dots (dots 1-2-3)"
  :full, :right          => "top, middle and bottom dots (dots 4-5-6)"
}
