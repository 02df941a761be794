// A person's portrait, 100 units square. The face comes from their birth, and the clothes, the
// backdrop and the expression come from their life.
import browser
import random

import ../rules/city { Street, Trade }
import ../rules/outcome { Outcome }
import ../rules/people { Citizen }
import ./brush { Pen, Rgb, box, disc, gold, ink, line, oval, rgb, shape }

pub data Looks { skin: Rgb, hair: Rgb, cut: Cut, has_beard: Bool, jaw: F64, has_freckles: Bool }

// Each cut is the hair behind the head, and then the hair in front of it.
pub table Cut | back: Str = ""                       | front: Str {
  long        | "M28 44Q26 18 50 18T72 44L76 80H24Z" | "M31 46Q30 21 50 21T69 46Q58 40 52 29Q44 41 31 46Z"
  bun         | "M39 16a11 10 0 1 1 22 0v10h-22z"    | "M31 46Q29 21 50 21T69 46Q64 33 50 31Q36 33 31 46Z"
  bob         | "M27 46Q26 18 50 18T73 46Q76 64 64 65H36Q24 64 27 46Z" | "M31 40Q31 21 50 21T69 40Q50 35 31 40Z"
  braids      | "M29 42h7l-1 42q-8 4-9-3zM71 42h-7l1 42q8 4 9-3z" | "M30 48Q28 20 50 20T70 48Q60 40 50 28Q40 40 30 48Z"
  curls       | "M27 56a11 11 0 0 1-3-20a12 12 0 0 1 13-17a15 13 0 0 1 26 0a12 12 0 0 1 13 17a11 11 0 0 1-3 20z" | "M31 40q-2-18 19-18t19 18q-5-3-7-7q-6 4-12-1q-6 5-12 1q-2 4-7 7z"
  cropped     | _                                    | "M31 46Q28 21 50 21T69 46L65 35Q50 31 35 35Z"
  swept       | _                                    | "M31 47Q24 25 42 19Q70 13 69 47Q66 37 61 31Q48 39 35 37Z"
  balding     | _                                    | "M31 52Q27 36 37 29Q34 40 34 52ZM69 52Q73 36 63 29Q66 40 66 52Z"
}

const skins = [0xf6d5b8, 0xeabd96, 0xd9a273, 0xbd8355, 0x99623c, 0x7a4b30]
const hairs = [0x1f1a1c, 0x33231c, 0x5a3722, 0x8f4424, 0xc79a4b, 0x2b2733]
const gray = 0xa9a6a4

// Someone whose life is still ahead of them wears a middling fortune's expression.
pub data Sitter {
  citizen: Citizen,
  fortune: Int = 16,
  is_young: Bool = false,
  has_drowned: Bool = false,
}

pub fn Sitter.of(ended: Outcome) -> Sitter {
  Sitter { citizen: ended.citizen, fortune: ended.fortune(), has_drowned: ended.fate == :drowned }
}

pub fn looks_of(citizen: Citizen) -> Looks {
  var rng = random.new(citizen.birth.looks)
  is_girl = citizen.birth.is_girl
  Looks {
    skin: rgb(skins[rng.below(skins.size)]),
    hair: rgb(hairs[rng.below(hairs.size)]),
    cut: Cut.all[if is_girl { rng.below(5) } else { 4 + rng.below(4) }],
    has_beard: not is_girl and rng.chance(0.45),
    jaw: 17.0 + 2.5 * rng.float(),
    has_freckles: rng.chance(0.25),
  }
}

pub table coat_color(trade: Trade?) -> Literal {
  none           => "#efe6d2"
  some(:scraper) => "#8b7d6b"
  some(:diver)   => "#1f8fa8"
  some(:wright)  => "#c4592e"
  some(:reader)  => "#5b43a0"
}

pub table street_color(street: Street) -> Literal {
  :rim      => "#a9b7ba"
  :lanes    => "#b5cf9f"
  :terraces => "#f0b596"
  :crown    => "#f7d667"
}

pub fn paint_portrait(pen: Pen, sitter: Sitter) {
  var looks = looks_of(sitter.citizen)
  if sitter.is_young {
    looks.has_beard = false
    if looks.cut == :balding { looks.cut = :cropped }
  } else if sitter.citizen.birth.looks % 6 == 0 {
    looks.hair = rgb(gray)
  }

  box(pen, street_color(sitter.citizen.street()), 0.0, 0.0, 100.0, 100.0)
  disc(pen, "rgb(255 255 255 / 0.3)", 50.0, 48.0, 41.0)
  shape(pen, looks.hair.css(), looks.cut.back)
  paint_clothes(pen, sitter.citizen, looks)
  paint_face(pen, sitter, looks)
  shape(pen, looks.hair.css(), looks.cut.front)
  paint_tools(pen, sitter.citizen.trade)
  if sitter.has_drowned { paint_water(pen) }
}

fn paint_clothes(pen: Pen, citizen: Citizen, looks: Looks) {
  shape(pen, coat_color(citizen.trade), "M12 100Q14 76 40 73H60Q86 76 88 100Z")
  shape(pen, looks.skin.toward(rgb(0x40200f), 0.18).css(), "M42 60H58V74Q50 85 42 74Z")
  match citizen.trade {
    some(:scraper) => shape(pen, "#6a5f52", "M22 87l11-2l2 10l-11 2z")
    some(:wright) => line(pen, "#5a3620", 5.0, "M34 77V100M66 77V100M34 95H66")
    some(:reader) => line(pen, gold, 2.0, "M38 74L50 94L62 74")
    some(:diver) => line(pen, "#d7f1f2", 2.0, "M20 90H80M17 97H83")
    none => {}
  }

  if citizen.birth.is_frail { line(pen, "#b8343c", 7.0, "M40 73Q50 80 60 73M57 77l3 13") }
}

fn paint_face(pen: Pen, sitter: Sitter, looks: Looks) {
  (skin, shade) = (looks.skin.css(), looks.skin.toward(rgb(0x40200f), 0.35).css())
  oval(pen, skin, 50.0, 46.0, looks.jaw, 22.5)
  if looks.has_beard {
    shape(pen, looks.hair.css(), "M32 48Q31 74 50 75T68 48Q64 57 50 54Q36 57 32 48Z")
    oval(pen, skin, 50.0, 60.0, 7.5, 4.0)
  }

  cheer = if sitter.has_drowned { -0.1 } else { (F64(sitter.fortune - 13) / 7.0).clamp(-1.0, 1.0) }
  for side in [-1.0, 1.0] {
    x = 50.0 + 7.5 * side
    disc(pen, skin, 50.0 + looks.jaw * side, 48.0, 3.5)
    if sitter.has_drowned {
      line(pen, ink, 1.3, "M{x - 3.0} 46q3 2.5 6 0")
    } else {
      oval(pen, "#fff8ee", x, 46.0, 3.2, 2.4)
      disc(pen, ink, x, 46.0, 1.9)
    }

    brow = "M{x - 3.0 * side} {40.5 + min(cheer, 0.0) * 1.8}L{x + 3.5 * side} 41"
    line(pen, looks.hair.toward(rgb(0), 0.3).css(), 1.5, brow)
    if not looks.has_beard { disc(pen, "rgb(225 90 80 / 0.2)", x + 3.5 * side, 54.0, 3.6) }
    if looks.has_freckles {
      line(pen, shade, 1.0, "M{x} 51h0.1m{2.5 * side} 1h0.1m{side} -2h0.1")
    }
  }

  line(pen, shade, 1.3, "M48 53.5q2 1.6 4 0")
  line(pen, "#5e2620", 1.7, "M45 {60.0 - cheer}Q50 {60.0 + 4.0 * cheer} 55 {60.0 - cheer}")
}

fn paint_tools(pen: Pen, trade: Trade?) {
  match trade {
    some(:diver) => {
      line(pen, "#3b2f2a", 3.0, "M32 32Q50 26 68 32")
      for x in [43.0, 57.0] {
        disc(pen, "#b98a3a", x, 29.0, 6.0)
        disc(pen, "#bfeaf2", x, 29.0, 4.0)
      }
    }
    some(:reader) => {
      shape(pen, coat_color(trade), "M31 31L36 11Q50 6 64 11L69 31Q50 25 31 31Z")
      disc(pen, gold, 50.0, 18.0, 4.5)
      disc(pen, coat_color(trade), 52.0, 17.0, 3.8)
    }
    some(:wright) => line(pen, coat_color(trade), 4.0, "M32 34Q50 27 68 34")
    else => {}
  }
}

fn paint_water(pen: Pen) {
  shape(pen, "rgb(16 72 118 / 0.62)", "M0 12q12.5 -8 25 0t25 0t25 0t25 0V100H0Z")
  for bubble in 0..3 {
    rise = F64(bubble)
    disc(pen, "rgb(230 248 255 / 0.7)", 78.0 + 4.0 * rise, 52.0 - 12.0 * rise, 1.8 + 0.8 * rise)
  }
}
