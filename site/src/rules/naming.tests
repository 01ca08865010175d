test effect_of {
  KeyEvent { key: "g" }, none                       => :spell("g")
  KeyEvent { key: "#", ctrl: true, alt: true }, "F" => :spell("F#")
  KeyEvent { key: "g", repeat: true }, "g"          => :ignore
  KeyEvent { key: "c", ctrl: true }, "g"            => :leave_to_menu
  KeyEvent { key: "Backspace" }, "gé"               => :spell("g")
  KeyEvent { key: "Backspace" }, ""                 => :spell("")
  KeyEvent { key: " " }, "g"                        => :spell("g ")
  KeyEvent { key: " " }, none                       => :leave_to_menu
  KeyEvent { key: "Enter" }, "g"                    => :enter("g")
  KeyEvent { key: "Enter" }, none                   => :leave_to_menu
  KeyEvent { key: "ArrowDown", shift: true }, "g"   => :drop_name
  KeyEvent { key: "ArrowDown", alt: true }, "g"     => :leave_to_menu
  KeyEvent { key: "ArrowRight" }, "g"               => :leave_to_menu
}

test suggestion {
  "g", 12  => 7
  "c", 0   => 1
  "C4", 12 => none
  "Bb", 12 => none
}
