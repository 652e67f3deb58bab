// The demo's art. Each ink is a character, so that pictures can be written as text.
import roadgen { Art, Band, Ink, Look, Paint, Picture, Strip, clear_ink }

pub table color(ink: Ink) -> u32 {
  '0'  => 0x2858d8  // The sky.
  '1'  => 0x3870e8
  '2'  => 0x4c88f0
  '3'  => 0x68a4f8
  '4'  => 0x88bcf8
  '5'  => 0xacd4f8
  '6'  => 0xd0e4f0
  '7'  => 0xf8ecd8
  'G'  => 0x58b848  // Grass.
  'g'  => 0x4ca840
  'A'  => 0x78787c  // Asphalt.
  'a'  => 0x707074
  'S'  => 0xe0c888  // Sand.
  's'  => 0xd4bc7c
  'L'  => 0x309838  // Leaves.
  'l'  => 0x146428
  'T'  => 0xa87040  // Trunks.
  't'  => 0x744828
  'R'  => 0xe02820
  'r'  => 0x981418
  'W'  => 0xf8f8f8
  'w'  => 0xb0b4c0
  'Y'  => 0xf8d020
  'B'  => 0x1840a0
  'k'  => 0x404048
  else => 0x141418
}

pub const car = Look { picture: 0, zoom: 200 }
pub const palm = Look { picture: 1, zoom: 1100 }
pub const pine = Look { picture: 2, zoom: 1400 }
pub const chevron = Look { picture: 3, zoom: 600 }
pub const fork_board = Look { picture: 4, zoom: 500 }
pub const gantry = Look { picture: 5, zoom: 900 }
pub const hatchback = Look { picture: 6, zoom: 400 }
pub const van = Look { picture: 7, zoom: 400 }

pub const car_length = 100

pub fn art() -> Art {
  Art {
    strip: Strip {
      bands: [
        Band { width: 3, paint: Paint { surface: :road, light: 'W', dark: 'a' } },
        Band { width: 135, paint: Paint { surface: :road, light: 'A', dark: 'a' } },
        Band { width: 14, paint: Paint { surface: :curb, light: 'W', dark: 'R' } },
        Band { width: 24, paint: Paint { surface: :rough, light: 'S', dark: 's' } },
      ],
      verge: Paint { surface: :rough, light: 'G', dark: 'g' },
    },
    sky: copy "000111223344567".bytes,
    pictures: [
      car_text,
      palm_text,
      pine_text,
      chevron_text,
      fork_text,
      gantry_text,
      hatchback_text,
      van_text,
    ].map(picture),
  }
}

// A dot is clear.
fn picture(text: Str) -> Picture {
  rows = text.lines()
  pixels = rows.flat_map(row => row.bytes.map(ink => if ink == '.' { clear_ink } else { ink }))
  Picture { width: rows[0].size, height: rows.size, pixels }
}

const car_text = """
  ..........ttt......YYY..........
  .......wwtttttwwwwYYYYYww.......
  ......w55ttttt5555YYYYY55w......
  .....w5555ttt55555YYYYY555w.....
  ....rrrrkkkkkkkrrkkkkkkkrrrr....
  ..RRRRRRRRRRRRRRRRRRRRRRRRRRRR..
  .RRRRrrrrrrrrrrrrrrrrrrrrrrRRRR.
  RRRRRRRRRRRRRRRRRRRRRRRRRRRRRRRR
  RKYYYRRKKKKKKKKKKKKKKKKKKRRYYYKR
  RKYYYRRkkkkkkkkkkkkkkkkkkRRYYYKR
  RRRRRRRRRRRRRWWWWWWRRRRRRRRRRRRR
  rrrrrrrrrrrrrWWWWWWrrrrrrrrrrrrr
  KKKKKKkkwwkkkkkkkkkkkkwwkkKKKKKK
  KKKKKKkkkkkkkkkkkkkkkkkkkkKKKKKK
  KKKKKK....................KKKKKK
  """

const hatchback_text = """
  ...BBBBBBBBBB...
  ..B5555555555B..
  ..B5555555555B..
  .BBBBBBBBBBBBBB.
  BRRBBBBBBBBBBRRB
  BYRBBBWWWWBBBRYB
  wwwwwwwwwwwwwwww
  KKKkkkkkkkkkkKKK
  KKK..........KKK
  """

const van_text = """
  .YYYYYYYYYYYYYY.
  YYYYYYYTTYYYYYYY
  YY5555YTTY5555YY
  YY5555YTTY5555YY
  YY5555YTTY5555YY
  YYYYYYYTTYYYYYYY
  YYYYYYkTTkYYYYYY
  YYYYYYYTTYYYYYYY
  RYYYYYYTTYYYYYYR
  RYYYYYWWWWYYYYYR
  wwwwwwwwwwwwwwww
  KKKkkkkkkkkkkKKK
  KKK..........KKK
  """

const palm_text = """
  ......LLL...LLLL......
  ....LLLLLL.LLLLLLL....
  ...LLllLLLLLLllllLL...
  .LLLLLLlLLLLlLLLLLLLL.
  LLllllLLLllLLLllllllLL
  Ll...LLlllllllLL....lL
  l...LLll.tTtllLLL....l
  ....Lll...Tt..llL.....
  ....Ll....Tt...lL.....
  ....l.....tt....l.....
  ..........Tt..........
  ...........Tt.........
  ...........tt.........
  ...........Tt.........
  ...........Tt.........
  ...........tt.........
  ...........Tt.........
  ...........Tt.........
  ..........Ttt.........
  ..........Tt..........
  ..........tt..........
  .........TTt..........
  .........TTtt.........
  .......lltttttll......
  """

const pine_text = """
  ......L.......
  ......Ll......
  .....LLl......
  .....LLll.....
  ....LLLlll....
  .....llll.....
  ....LLLlll....
  ...LLLLllll...
  ..LLLlLlllll..
  ....llllll....
  ...LLLLllll...
  ..LLLLLlllll..
  .LLLlLLLlllll.
  ...llllllll...
  ..LLLLLlllll..
  .LLLLLLLlllll.
  LLLlLLlLllllll
  ......Tt......
  ......Tt......
  .....Tttt.....
  """

const chevron_text = """
  YYYYYYYYYYYYYY
  YKKYYYKKYYYYYY
  YYKKYYYKKYYYYY
  YYYKKYYYKKYYYY
  YYYYKKYYYKKYYY
  YYYKKYYYKKYYYY
  YYKKYYYKKYYYYY
  YKKYYYKKYYYYYY
  YYYYYYYYYYYYYY
  ..w........w..
  ..w........w..
  ..w........w..
  ..k........k..
  """

const fork_text = """
  WWWWWWWWWWWWWWWWWWWW
  WBBBBBBBBBBBBBBBBBBW
  WBWWWWBBBBBBBBWWWWBW
  WBWWWBBBBBBBBBBWWWBW
  WBWWWWBBBBBBBBWWWWBW
  WBWBWWWBBBBBBWWWBWBW
  WBBBBWWWBBBBWWWBBBBW
  WBBBBBWWWBBWWWBBBBBW
  WBBBBBBWWWWWWBBBBBBW
  WBBBBBBBWWWWBBBBBBBW
  WBBBBBBBBWWBBBBBBBBW
  WBBBBBBBBWWBBBBBBBBW
  WBBBBBBBBBBBBBBBBBBW
  WWWWWWWWWWWWWWWWWWWW
  .........wk.........
  .........wk.........
  .........wk.........
  .........wk.........
  .........wk.........
  .........wk.........
  """

const gantry_text = """
  RRRRRRRRRRRRRRRRRRRRRRRRRRRRRRRRRRRRRRRRRRRRRRRR
  RRKKWWKKWWKKWWKKWWKKWWKKWWKKWWKKWWKKWWKKWWKKWWRR
  RRKKWWKKWWKKWWKKWWKKWWKKWWKKWWKKWWKKWWKKWWKKWWRR
  RRWWKKWWKKWWKKWWKKWWKKWWKKWWKKWWKKWWKKWWKKWWKKRR
  RRWWKKWWKKWWKKWWKKWWKKWWKKWWKKWWKKWWKKWWKKWWKKRR
  rrrrrrrrrrrrrrrrrrrrrrrrrrrrrrrrrrrrrrrrrrrrrrrr
  Ww............................................Ww
  Ww............................................Ww
  Rr............................................Rr
  Rr............................................Rr
  Ww............................................Ww
  Ww............................................Ww
  Rr............................................Rr
  Rr............................................Rr
  Ww............................................Ww
  Ww............................................Ww
  Rr............................................Rr
  Rr............................................Rr
  Ww............................................Ww
  Ww............................................Ww
  """
