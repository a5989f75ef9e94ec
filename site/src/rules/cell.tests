expect read_cell("0") == Cell { minutes: 0 } and read_cell("999") == Cell { minutes: 999 }
expect read_cell(each("7.5", "-3", "1000", "soon", "99999999999999999999")) fails Refusal { .. }
expect read_cell(each("9*", " 9* ")) == Cell { minutes: 9, is_marked: true }
expect read_cell(each("*", "x*", "-*", "9 *", "9**", "*9", "7.5*", "1000*")) fails Refusal { .. }
