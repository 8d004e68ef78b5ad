// The page's own handwriting, as the strokes of a pen.
//
// A font would be measured differently by each browser, and a postscript's shape has to be the same
// for whoever opens the puzzle. So the letters are drawn here, in pen units, with y going up from
// the baseline. Small letters are 9 high, capitals 15, ascenders 16 and descenders 6 deep.

// `strokes` is an SVG path of absolute commands, in which each point is written "x,y".
pub data Glyph { width: Int, strokes: Str }

pub fn glyph_for(character: Char) -> Glyph? {
  (width, strokes) = try drawing(character)
  Glyph { width, strokes }
}

table drawing(character: Char) -> (Int, Str)? {
  'a'                => (9, "M 6.6,8 C 3.6,10.5 0.4,7 0.4,3 C 0.4,-1 4.2,-0.5 6.4,5 M 6.8,9 C 6.2,5 5.8,0 7.6,0.2 Q 8.6,0.4 9.4,2.2")
  'b'                => (9, "M 1.8,16 Q 1,8 1.2,0.6 M 1.3,5 C 3,10.5 7.8,10 7.5,5.5 C 7.2,1 3.6,-1 1.2,0.8")
  'c'                => (7, "M 5.7,7.6 C 4.2,10.6 0.5,8 0.5,3.5 C 0.5,-1 4.8,-0.6 7.2,2.2")
  'd'                => (9, "M 6.5,7.8 C 3.6,10.5 0.4,7 0.4,3 C 0.4,-1 4.2,-0.5 6.4,5 M 7.2,16 C 6.4,8 5.6,0 7.6,0.2 Q 8.6,0.4 9.4,2.2")
  'e'                => (8, "M 0.6,3.8 C 4,3.8 6.5,5.8 6,7.8 C 5,10.6 0.7,8 0.7,3.6 C 0.7,-1 5.4,-0.6 8,2.2")
  'f'                => (6, "M 7,14.5 C 5.5,17.5 2.6,16 2.5,11 L 2.3,-1 Q 2.2,-4 1.2,-5 M -0.4,8.2 L 6,8.8")
  'g'                => (9, "M 6.6,8 C 3.6,10.5 0.4,7 0.4,3.4 C 0.4,-0.6 4.2,-0.2 6.5,5 M 6.8,9 L 6.5,-1.5 C 6.3,-7.5 0.6,-6.6 1.2,-4 C 1.8,-1.8 6.5,-1 9.2,2")
  'h'                => (9, "M 1.8,16 Q 1.1,8 1.1,0 M 1.2,4 C 3,9.5 6.8,10.4 6.7,6.5 C 6.5,3 6,0 7.7,0.2 Q 8.6,0.4 9.4,2.2")
  'i'                => (5, "M 1.8,9 C 1.3,5 0.8,0 2.8,0.2 Q 4.2,0.4 5.3,2.2 M 1.9,12.7 L 2.3,13.2")
  'j'                => (5, "M 2.6,9 L 2.4,-1.5 C 2.2,-7 -1,-6.5 -1.4,-4 M 2.6,12.7 L 3,13.2")
  'k'                => (8, "M 1.8,16 Q 1.1,8 1.1,0 M 6.4,9.2 Q 4,5.6 1.3,4.2 M 3,5.2 C 4.4,2 5.6,-1.6 8.2,1.4")
  'l'                => (5, "M 2.1,16 C 1.4,8 0.6,0 2.8,0.2 Q 4.2,0.4 5.3,2.2")
  'm'                => (14, "M 1.2,9 L 1.1,0 M 1.2,4.5 C 2.8,9.6 6.4,10.4 6.3,6.5 L 6.2,0.4 M 6.3,4.5 C 8,9.6 11.6,10.4 11.5,6.5 C 11.3,3 10.9,0 12.6,0.2 Q 13.6,0.4 14.4,2.2")
  'n'                => (9, "M 1.2,9 L 1.1,0 M 1.2,4 C 3,9.5 6.8,10.4 6.7,6.5 C 6.5,3 6,0 7.7,0.2 Q 8.6,0.4 9.4,2.2")
  'o'                => (8, "M 4.4,9 C 1.6,9 0.4,6 0.4,3.6 C 0.4,-1.4 6.8,-1.2 6.8,5 C 6.8,8 5.2,9.4 3.2,8.6")
  'p'                => (9, "M 1.4,9 L 1.1,-6 M 1.3,5 C 3,10.5 7.8,10 7.5,5.5 C 7.2,1 3.8,-1 1.4,1")
  'q'                => (9, "M 6.6,8 C 3.6,10.5 0.4,7 0.4,3 C 0.4,-1 4.2,-0.5 6.4,5 M 6.8,9 L 6.3,-6 L 9,-3")
  'r'                => (7, "M 1.2,9 L 1.2,0 M 1.3,4.4 C 2.4,8.4 4.6,10 6.4,8.2")
  's'                => (7, "M 5.4,8 C 3.8,10.2 0.6,8.6 1.3,6.4 C 2,4.4 5.8,4.2 5.5,1.9 C 5.2,-0.6 1.6,-0.5 0.3,1.2")
  't'                => (6, "M 2.5,13.5 C 2,7 1.2,0 3.5,0.2 Q 5.1,0.4 6.3,2.2 M -0.4,8.6 L 5.8,9.1")
  'u'                => (9, "M 1.3,9 C 0.8,5 0.4,0 2.7,0.1 C 4.4,0.2 5.8,2.8 6.5,5.4 M 6.8,9 C 6.2,5 5.8,0 7.6,0.2 Q 8.6,0.4 9.4,2.2")
  'v'                => (8, "M 0.5,9 Q 2,6 3.2,0 Q 6.4,4.4 6.8,9")
  'w'                => (12, "M 0.8,9 C 0.6,4 1,0 2.8,0.1 C 4.4,0.2 5.5,4 5.8,7 C 5.8,3.4 6.2,0 8,0.1 C 10,0.2 11.2,5 10.4,9")
  'x'                => (8, "M 0.7,9 C 3,7 4.2,1 7.2,0.2 M 6.8,9 L 0.5,0")
  'y'                => (9, "M 1.3,9 C 0.8,5 0.4,0.4 2.7,0.5 C 4.4,0.6 5.8,3 6.6,5.6 M 6.8,9 L 6.5,-1.5 C 6.3,-7.5 0.6,-6.6 1.2,-4 C 1.8,-1.8 6.5,-1 9.2,2")
  'z'                => (8, "M 0.8,8.6 Q 3.6,8.4 6.4,9 L 0.6,0.2 Q 4,0.9 7.2,0.2")
  'A'                => (12, "M 0,0 Q 3.4,7 6,15 Q 8,7 10.6,0 M 1.6,5 L 10,5.8")
  'B'                => (11, "M 1.8,14.6 L 1.5,0 M 0.4,13.6 C 9,18 11.4,9.6 3.6,8.2 C 12.6,8.4 11,-2.4 1,0.6")
  'C'                => (11, "M 9.4,12.6 C 7.6,17.6 0.6,14 0.6,6.4 C 0.6,-1.4 7.4,-1.2 10.2,2.8")
  'D'                => (12, "M 2.2,14.4 L 1.9,0 M 0,13.8 C 13.6,18 14,-2.2 0.8,0.4")
  'E'                => (10, "M 9,15 L 1.6,14.6 L 1.3,0 L 9,0.5 M 1.5,7.6 L 7.2,8")
  'F'                => (9, "M 9.4,15 L 1.6,14.6 L 1.3,0 M 1.5,7.6 L 7.2,8")
  'G'                => (12, "M 9.6,12.8 C 7.6,17.6 0.6,14 0.6,6.4 C 0.6,-2 9.4,-1.8 10,6.2 M 5.8,6.2 L 11.2,6.6")
  'H'                => (12, "M 1.7,15 L 1.3,0 M 10,15.2 L 9.7,0 M 0.4,7.2 L 10.8,8")
  'I'                => (7, "M 3.3,14.8 L 3,0.2 M 0.6,14.7 L 6,15.1 M 0.3,0 L 5.8,0.4")
  'J'                => (9, "M 6.4,14.8 L 6.2,3.6 C 6,-2 0.4,-1 0.2,3 M 2.4,14.6 L 9.4,15.1")
  'K'                => (11, "M 1.7,15 L 1.3,0 M 9.2,15 Q 5.6,9.4 1.5,6.8 M 3.8,8.4 Q 6.4,2.6 10,0")
  'L'                => (9, "M 1.8,15 L 1.2,0 Q 5,0.8 8.6,0.2")
  'M'                => (15, "M 0.6,0 L 2.2,15 L 7,3 L 12,15 L 13.2,0")
  'N'                => (12, "M 1.2,0 L 1.6,15 L 9.8,0 L 10.4,15.4")
  'O'                => (13, "M 7,15 C 2.6,15 0.6,10 0.6,6.4 C 0.6,-2.6 11.4,-2.4 11.4,8.2 C 11.4,13 8.8,15.8 5,14.2")
  'P'                => (10, "M 2,14.6 L 1.6,0 M 0.2,13.4 C 10.6,18.6 12.2,5.6 2,6.2")
  'Q'                => (13, "M 7,15 C 2.6,15 0.6,10 0.6,6.4 C 0.6,-2.6 11.4,-2.4 11.4,8.2 C 11.4,13 8.8,15.8 5,14.2 M 6.4,4 Q 9,-1 12.6,-2")
  'R'                => (11, "M 2,14.6 L 1.6,0 M 0.2,13.4 C 10.6,18.4 12,6.6 2.6,7.2 Q 6.6,5.4 10,0")
  'S'                => (10, "M 8.4,13.2 C 6.4,16.8 0.6,14.8 1.4,11 C 2.2,7.6 8.8,7.4 8.4,3.4 C 8,-1.2 2,-0.8 0.3,2.2")
  'T'                => (10, "M 5.2,14.8 L 4.8,0 M -0.4,14.2 Q 5,15.2 11,15")
  'U'                => (12, "M 1.6,15 C 0.8,7 0.6,0 5.2,0 C 9.8,0 10,8 10.2,15")
  'V'                => (11, "M 0.4,15 Q 3,9 4.8,0 Q 8.6,8 10.2,15.2")
  'W'                => (16, "M 0.5,15 L 3.4,0 L 7.6,11 L 11,0 Q 14.2,8 15,15.2")
  'X'                => (11, "M 0.8,15 Q 5,8 9.8,0 M 9.6,15 L 0.4,0")
  'Y'                => (10, "M 0.4,15 Q 2,10 4.9,7.4 M 9.6,15.2 L 4.9,7.4 L 4.6,0")
  'Z'                => (11, "M 1,14.6 L 9.6,15 L 0.6,0 Q 5,0.8 10,0.2")
  '0'                => (9, "M 4.6,14 C -0.8,14 -0.6,0 4,0 C 8.8,0 9.2,14 4.6,14")
  '1'                => (7, "M 0.8,10.8 L 4,14 L 3.7,0")
  '2'                => (9, "M 1,11 C 2.4,15.6 8.4,14.6 7.2,9.8 Q 6,5.8 0.6,0 L 8,0.4")
  '3'                => (9, "M 1.2,12.4 C 6,16.6 10.4,9.8 3.4,7.6 C 11,7.2 7,-3.4 0.6,1.6")
  '4'                => (9, "M 4,14 L 0.3,4.2 L 8.4,4.6 M 6.2,9.6 L 5.9,0")
  '5'                => (9, "M 7.6,14 L 2,13.8 L 1.3,7.8 C 10.4,11.4 9,-3.8 0.6,1.2")
  '6'                => (9, "M 6.6,14 C -0.6,12 -0.8,0 4.2,0 C 9.4,0 8.8,10.6 1,5.6")
  '7'                => (9, "M 0.6,13.6 L 8,14 Q 4.6,7.6 3,0")
  '8'                => (9, "M 4.4,14 C -3,13 8.4,6.4 7.6,3 C 7,-1 0.6,-1 0.8,3 C 1,7 12,13.4 4.4,14")
  '9'                => (9, "M 7.2,12.6 C 2,17 -2.8,6 4,6.8 Q 6.2,7.4 7.2,10.4 M 7.4,13.6 L 6.2,0")
  '.'                => (3, "M 1.4,0.2 L 1.8,0.7")
  ','                => (3, "M 1.9,0.9 Q 2,-1.2 0.6,-2.8")
  ':'                => (4, "M 1.8,0.2 L 2.2,0.7 M 1.8,7 L 2.2,7.5")
  ';'                => (4, "M 2.1,0.9 Q 2.2,-1.2 0.8,-2.8 M 1.8,7 L 2.2,7.5")
  '!'                => (5, "M 2.7,15.4 L 2.3,4.6 M 2.1,0.2 L 2.5,0.7")
  '?'                => (9, "M 1,12.4 C 3,17.4 9.6,14.8 7.2,10.4 C 6,8.2 3.6,7.6 3.8,4.4 M 3.6,0.2 L 4,0.7")
  '…'                => (12, "M 1.4,0.2 L 1.8,0.7 M 5.4,0.2 L 5.8,0.7 M 9.4,0.2 L 9.8,0.7")
  '\'' or '’' or '‘' => (3, "M 1.6,15.4 Q 1.7,13 0.7,11.4")
  '"' or '“' or '”'  => (6, "M 1.6,15.4 Q 1.7,13 0.7,11.4 M 4.6,15.4 Q 4.7,13 3.7,11.4")
  '-'                => (7, "M 1,4.8 L 5.8,5.2")
  '–' or '—'         => (12, "M 1,4.8 Q 6,5.4 11,5")
  '('                => (5, "M 4.2,16 C 0,11 0,2 4,-3")
  ')'                => (5, "M 0.8,16 C 5,11 5,2 0.6,-3")
  '/'                => (7, "M 6.2,15.4 L 0.6,-1.4")
  '+'                => (9, "M 0.8,6.2 L 8,6.6 M 4.5,10.2 L 4.3,2.6")
  '&'                => (12, "M 10.6,0 C 6,4 0.6,11.4 4,14.4 C 7,16.4 9.2,11.6 4.6,8.6 C -3.4,3.4 4.6,-5.4 10.2,6.4")
  '£'                => (10, "M 8.6,13 C 6,16.6 3,14 3.4,9.6 Q 3.8,2.6 0.8,0 L 9,0.5 M 0.8,7.2 L 6.8,7.5")
  '⁴'                => (6, "M 2.8,16 L 0.4,10.4 L 5.4,10.6 M 4,13.4 L 3.8,7.6")
  '⁵'                => (6, "M 4.8,16 L 1.4,15.8 L 1,12.4 C 6.6,14.4 5.8,5.6 0.6,8.4")
  '⁶'                => (6, "M 4.2,16 C -0.2,14.8 -0.4,7.6 2.8,7.6 C 6,7.6 5.6,14 0.8,11")
  '⁷'                => (6, "M 0.4,15.8 L 5,16 Q 3,12.2 2,7.6")
  '⁸'                => (6, "M 2.8,16 C -1.8,15.4 5.2,11.4 4.8,9.4 C 4.4,7 0.4,7 0.6,9.4 C 0.8,11.8 7.4,15.6 2.8,16")
  else               => none
}

// The accents. Each is drawn about x = 0, at the height that suits a small letter.
pub table accent_for(mark: Char) -> Str? {
  '\u{300}' => "M -1.4,14.4 L 1.2,11.8"
  '\u{301}' => "M -1,11.8 L 1.8,14.4"
  '\u{302}' => "M -2.2,11.8 L 0,14.4 L 2.2,11.8"
  '\u{303}' => "M -2.8,12.2 C -1,15.6 1,10.4 2.8,13.8"
  '\u{308}' => "M -2,12.5 L -1.6,13 M 1.6,12.5 L 2,13"
  '\u{30a}' => "M 0,11.4 C -2.4,11.4 -2.4,14.8 0,14.8 C 2.4,14.8 2.4,11.4 0,11.4"
  '\u{30c}' => "M -2.2,14.4 L 0,11.8 L 2.2,14.4"
  '\u{327}' => "M 0,0 L -0.4,-1.8 C 2.4,-2 1.6,-5 -1.4,-4.2"
  else      => none
}
