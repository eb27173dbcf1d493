// Doodles to start from.
import math { pi }
import ./doodle { Doodle }
import ./vector { Vector }

pub table Preset | label: Str {
  cat            | "Cat"
  star           | "Star"
  fish           | "Fish"
  heart          | "Heart"
  clef           | "Clef"
  square         | "Square"
}

pub fn Preset.doodle(self) -> Doodle {
  corners = match self {
    :cat => rounded(cat)
    :star => List.filled_by(10, star_corner)
    :fish => rounded(fish)
    :heart => rounded(heart)
    :clef => rounded(clef)
    :square => points([(120, 120), (520, 120), (520, 520), (120, 520)])
  }

  Doodle.of(corners) else panic("a preset is too small or too long")
}

pub fn is_preset(drawn: Doodle) -> Bool { Preset.all.any(preset => preset.doodle() == drawn) }

fn star_corner(index: Int) -> Vector {
  reach = if index % 2 == 0 { 245.0 } else { 105.0 }
  Vector(320.0, 340.0) + Vector.polar(reach, F64(index) * pi / 5.0 - pi / 2.0)
}

fn points(corners: [(Int, Int)]) -> List<Vector> { corners.map(((x, y)) => Vector(F64(x), F64(y))) }

// Cuts off each corner twice over, as Chaikin did. One that's listed twice stays sharp.
fn rounded(corners: [(Int, Int)]) -> List<Vector> { cut_corners(cut_corners(points(corners))) }

fn cut_corners(corners: [Vector]) -> List<Vector> {
  var cut = List<Vector>()
  for index, corner in corners {
    side = corners[(index + 1) % corners.size] - corner
    cut.extend([corner + side * 0.25, corner + side * 0.75])
  }

  cut
}

const cat: List<(Int, Int)> = [
  (170, 90), (170, 90), (222, 140), (245, 134), (268, 140), (320, 90), (320, 90), (328, 165),
  (332, 215), (292, 258), (312, 292), (364, 350), (384, 430), (368, 496), (424, 484), (444, 420),
  (420, 350), (432, 290), (476, 268), (496, 298), (462, 322), (466, 365), (488, 425), (464, 514),
  (384, 542), (260, 542), (150, 542), (146, 510), (178, 500), (160, 420), (152, 340), (198, 260),
  (158, 215), (162, 165),
]

const fish: List<(Int, Int)> = [
  (90, 325), (90, 325), (140, 250), (230, 215), (230, 215), (280, 150), (360, 135), (360, 135),
  (335, 225), (335, 225), (400, 260), (440, 305), (490, 235), (555, 205), (555, 205), (515, 325),
  (555, 445), (555, 445), (490, 415), (440, 345), (390, 395), (310, 425), (310, 425), (325, 490),
  (325, 490), (265, 475), (230, 430), (230, 430), (140, 400),
]

const heart: List<(Int, Int)> = [
  (320, 220), (320, 220), (350, 135), (450, 105), (540, 165), (540, 290), (410, 420), (320, 530),
  (320, 530), (230, 420), (100, 290), (100, 165), (190, 105), (290, 135),
]

const clef: List<(Int, Int)> = [
  (310, 410), (280, 370), (320, 318), (395, 335), (410, 420), (330, 470), (235, 435), (215, 340),
  (290, 260), (365, 190), (370, 110), (340, 65), (295, 120), (300, 220), (335, 400), (360, 530),
  (320, 585), (260, 565), (258, 510), (305, 505), (305, 550), (340, 545), (335, 470),
]

expect Preset.all.all(preset => doodle.span(preset.doodle().corners) >= 400.0)
