// The parts of a body, and the shapes that each one can take.
import json { Json }

import ./grid { Stroke }

pub table Part | label: Str {
  horns        | "Horns"
  ears         | "Ears"
  face         | "Face"
  neck         | "Neck"
  back         | "Back"
  belly        | "Belly"
  legs         | "Legs"
  tail         | "Tail"
}

pub Part is Json

// A feature that's striking enough for another species to borrow has an adjective.
pub table Feature | part: Part | adjective: Str? {
  swept_horns     | :horns     | "Goat-horned"
  antlers         | :horns     | "Antlered"
  wide_horns      | :horns     | "Bull-horned"
  single_horn     | :horns     | "One-horned"
  pointed_ears    | :ears      | none
  tall_ears       | :ears      | none
  long_ears       | :ears      | "Long-eared"
  round_ears      | :ears      | none
  level_ears      | :ears      | none
  open_jaws       | :face      | "Wolf-jawed"
  sharp_nose      | :face      | none
  beard           | :face      | "Bearded"
  tusks           | :face      | "Tusked"
  long_nose       | :face      | none
  blunt_nose      | :face      | none
  snub_nose       | :face      | none
  slim_neck       | :neck      | none
  thick_neck      | :neck      | none
  ruff            | :neck      | none
  mane            | :neck      | "Maned"
  sleek_back      | :back      | none
  high_shoulders  | :back      | none
  bristles        | :back      | "Bristly"
  humps           | :back      | "Humped"
  tucked_belly    | :belly     | none
  round_belly     | :belly     | "Portly"
  shaggy_belly    | :belly     | "Shaggy"
  paws            | :legs      | "Soft-pawed"
  hooves          | :legs      | "Hoofed"
  stout_legs      | :legs      | "Stout-legged"
  drooping_tail   | :tail      | "Wolf-tailed"
  brush_tail      | :tail      | "Fox-tailed"
  perky_tail      | :tail      | none
  curly_tail      | :tail      | "Curly-tailed"
  tufted_tail     | :tail      | none
  hooked_tail     | :tail      | "Cat-tailed"
  stub_tail       | :tail      | none
}

// Every feature hangs on the same skeleton, so any of them fit together.
const skull: Stroke = [(62, 26, 5.4)]
const throat: Stroke = [(50, 39, 6), (60, 27, 4.2)]
const spine: Stroke = [(26, 41, 6.4), (36, 40.5, 5), (47, 40.5, 6.4)]
const ribs: Stroke = [(31, 44, 2.5), (42, 45.5, 4), (50, 45, 5)]

pub fn Feature.strokes(self) -> List<Stroke> {
  match self {
    :swept_horns => [[(63, 21, 2.2), (62, 15, 2), (58, 11.5, 1.7), (53, 11.5, 1.3), (50, 15, 0.7)]]
    :antlers => [
      [(61, 21, 1.2), (57, 16, 1.1), (52, 13, 1), (51, 8, 0.8)],
      [(57, 16, 1), (56, 8, 0.8)],
      [(52, 13, 0.9), (48, 14, 0.7)],
      [(62, 21, 1.2), (64, 16, 1.1), (68, 13, 1), (68, 9, 0.8)],
      [(64, 16, 1), (62, 8, 0.8)],
      [(64, 18, 0.9), (70, 17, 0.7)],
    ]
    :wide_horns => [
      [(60, 22, 1.9), (55, 20, 1.7), (53, 16, 1.3), (55, 12, 0.6)],
      [(63, 22, 1.9), (68, 20, 1.7), (70, 16, 1.3), (68, 12, 0.6)],
    ]
    :single_horn => [[(65.5, 23, 1.7), (71.4, 12.6, 0.6)]]
    :pointed_ears => [[(58.5, 22, 2.5), (57.5, 15, 0.5)], [(63.5, 22, 2.5), (63.5, 15, 0.5)]]
    :tall_ears => [[(58.5, 22, 3.1), (56, 12.5, 0.6)], [(63.5, 22, 3.1), (64.5, 12.5, 0.6)]]
    :long_ears => [
      [(59, 22, 1.4), (56, 15, 2.3), (54, 8, 0.9)],
      [(62, 22, 1.4), (62.5, 14, 2.3), (62.5, 7, 0.9)],
    ]
    :round_ears => [[(57.5, 20.5, 2.5)], [(64, 19.5, 2.3)]]
    :level_ears => [[(58, 23.5, 1.3), (54, 22.5, 2), (49.5, 21.5, 0.7)]]
    :open_jaws => [
      skull,
      [(66, 25.5, 3), (76, 26.5, 1.7)],
      [(64, 29.5, 2.2), (74, 33, 1)],
      [(74.5, 28, 0.7), (74.5, 29.5, 0.5)],
    ]
    :sharp_nose => [skull, [(65, 27, 3.8), (71, 28.5, 2.2), (76, 29, 1)]]
    :beard => [skull, [(65, 27, 4), (72, 30, 2.6)], [(70, 32, 2), (69.5, 39, 0.6)]]
    :tusks => [
      skull,
      [(64, 28, 5.4), (76, 31, 2.6)],
      [(77.5, 28.5, 1.2), (77.5, 33.5, 1.2)],
      [(72, 28, 1.2), (73.5, 25, 1), (72.5, 22.5, 0.6)],
    ]
    :long_nose => [skull, [(64, 27, 4.6), (70, 30.5, 3.3), (73.5, 32.5, 3.5)]]
    :blunt_nose => [skull, [(64, 27.5, 4.4), (71, 28.5, 3)]]
    :snub_nose => [skull, [(62, 27, 5.8), (67, 27.5, 2.8)]]
    :slim_neck => [throat]
    :thick_neck => [[(50, 39, 8.4), (59, 29, 6.4)]]
    :ruff => [
      throat,
      [(59, 31, 3), (63, 37, 0.5)],
      [(56, 35, 3), (60.5, 41.5, 0.5)],
      [(53, 39, 3), (57.5, 46, 0.5)],
      [(56, 29, 2.6), (50.5, 28, 0.5)],
      [(53, 33, 2.6), (46.5, 31.5, 0.5)],
    ]
    :mane => [
      throat,
      [(56, 26, 2.4), (47, 35, 2.4)],
      [(56, 26, 1.8), (50, 24, 0.6)],
      [(53, 29, 1.8), (46.5, 27, 0.6)],
      [(50, 32, 1.8), (43, 30, 0.6)],
      [(48, 35, 1.8), (41, 33, 0.6)],
    ]
    :sleek_back => [spine]
    :high_shoulders => [spine, [(27, 40, 7.4), (35, 39.5, 7), (43, 38, 8)]]
    :bristles => [spine, [(28, 40, 6.4), (44, 39, 6.4)]] + fringe(35.0, 29.0)
    :humps => [spine, [(28.5, 37, 5.4), (28.5, 29, 2.8)], [(40.5, 37, 5.4), (40.5, 29, 2.8)]]
    :tucked_belly => [ribs]
    :round_belly => [ribs, [(30, 45, 5.5), (37, 46.5, 7), (47, 45.5, 6.5)]]
    :shaggy_belly => [ribs, [(30, 45, 4), (46, 45, 4)]] + fringe(48.0, 55.0)
    :paws => [
      [(25, 44, 5), (24, 52, 2.8), (19, 58, 1.7), (18.5, 66.4, 1.5), (21.5, 66.8, 1.4)],
      [(28, 45, 3.6), (30, 52, 2.3), (27, 58, 1.6), (28, 66.4, 1.5), (31, 66.8, 1.4)],
      [(46, 47, 3), (44.5, 56, 1.8), (44, 66.4, 1.5), (47, 66.8, 1.4)],
      [(51, 46, 3.4), (52, 56, 1.9), (53.5, 66.4, 1.5), (56.5, 66.8, 1.4)],
    ]
    :hooves => [
      [(25, 44, 4.8), (23.5, 51, 2.4), (20, 56, 1.5), (20, 64, 1), (20.5, 68, 2)],
      [(28, 45, 3.4), (29, 51, 2), (26.5, 56, 1.4), (28, 64, 1), (28.5, 68, 2)],
      [(46, 47, 2.6), (45, 54, 1.2), (45, 57, 1.6), (44, 64, 1), (44.5, 68, 2)],
      [(51, 46, 3), (52, 54, 1.2), (52, 57, 1.6), (52, 64, 1), (52.5, 68, 2)],
    ]
    :stout_legs => [
      [(25, 44, 6), (22, 54, 3.8), (19.5, 66, 2.8), (22, 66.6, 1.8)],
      [(28, 46, 4), (30, 55, 3.2), (29, 66, 2.7), (31.5, 66.6, 1.8)],
      [(45, 47, 4), (44, 56, 3.1), (43.5, 66, 2.7), (46, 66.6, 1.8)],
      [(51, 46, 4.6), (53, 56, 3.4), (53.5, 66, 2.8), (56.5, 66.6, 1.8)],
    ]
    :drooping_tail => [[(21, 38, 1.6), (16, 41, 2.5), (13, 48, 3.3), (11.5, 53, 2.3), (9, 56, 0.6)]]
    :brush_tail => [[(21, 39, 1.6), (16, 41, 3.2), (10, 40, 4.7), (6, 36.5, 3.3), (3.5, 32, 0.6)]]
    :perky_tail => [[(21, 38, 1.6), (18, 35, 2), (17, 30.5, 0.6)]]
    :curly_tail => [
      [(21, 39, 1), (15, 39, 1), (12, 36, 1), (14, 33, 1), (17, 35, 1), (15, 40, 1), (11, 42, 0.8)],
    ]
    :tufted_tail => [[(21, 38, 1.2), (16.5, 40, 1), (15, 48, 0.9), (14.5, 52, 2.2), (14, 56, 0.6)]]
    :hooked_tail => [
      [(21, 39, 1.6), (15, 37, 1.5), (14, 32, 1.5), (16, 28, 1.5), (14, 25.5, 1.5), (11, 27, 1.4)],
    ]
    :stub_tail => [[(19, 38.5, 2.4)]]
  }
}

// A row of tufts along the body, which reach from one height to another.
fn fringe(root: F64, tip: F64) -> List<Stroke> {
  List.filled_by(5, i => [(29.5 + 4.0 * F64(i), root, 2.2), (27.5 + 4.0 * F64(i), tip, 0.5)])
}
