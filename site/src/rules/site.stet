// The stretches of road that there are to defend.
import ./dunes { Dune }
import ./grid { Post }
import ./wind { Storm }

// `crew_limit` is the most litres that the crew can haul off the road after one storm, and `par` is
// the most that may reach it in a whole season for three stars.
pub table Site | title: Str      | rows_per_calm: Size | crew_limit: Size | par: Size {
  crescent     | "The Crescent"  | 180                 | 8000             | 3500
  sisters      | "Three Sisters" | 180                 | 6000             | 6000
  wall         | "The Long Wall" | 230                 | 8000             | 5000
}

pub table description(site: Site) -> Str {
  :crescent => "One dune, and room to learn."
  :sisters  => "Three quick dunes, and too little straw for them all at once."
  :wall     => "A ridge from rim to rim, which calls for the smallest squares."
}

pub fn Site.next(self) -> Site? { Site.all.get(Int(self) + 1) }

pub fn Site.dunes(self) -> List<Dune> {
  match self {
    :crescent => [Dune { x: 22.0, y: 11.0, height: 3.0, back: 13.0, half_width: 9.0, horns: 10.0 }]
    :sisters => [
      Dune { x: 25.0, y: 5.0, height: 2.0, back: 8.0, half_width: 5.0, horns: 4.0 },
      Dune { x: 21.0, y: 17.0, height: 2.2, back: 8.5, half_width: 5.5, horns: 4.0 },
      Dune { x: 11.0, y: 10.0, height: 2.6, back: 9.0, half_width: 6.0, horns: 4.5 },
    ]
    :wall => [
      Dune { x: 20.0, y: 4.0, height: 3.4, back: 13.0, half_width: 10.0, horns: 5.0 },
      Dune { x: 18.0, y: 17.0, height: 3.8, back: 13.0, half_width: 11.0, horns: 6.0 },
    ]
  }
}

pub fn Site.storms(self) -> List<Storm> {
  claim result.size > 0

  match self {
    :crescent => [
      Storm { strength: 14, supply: 1 },
      Storm { strength: 18, supply: 2 },
      Storm { strength: 20, supply: 2, veer: 2 },
      Storm { strength: 26, supply: 3 },
    ]
    :sisters => [
      Storm { strength: 14, supply: 1 },
      Storm { strength: 18, supply: 2, veer: 3 },
      Storm { strength: 20, supply: 2, veer: -3 },
      Storm { strength: 22, supply: 3 },
      Storm { strength: 28, supply: 3, veer: 2 },
    ]
    :wall => [
      Storm { strength: 14, supply: 2 },
      Storm { strength: 18, supply: 2, veer: -2 },
      Storm { strength: 22, supply: 3 },
      Storm { strength: 22, supply: 3, veer: 3 },
      Storm { strength: 26, supply: 4, veer: -2 },
      Storm { strength: 32, supply: 4 },
    ]
  }
}

// Where the crawler is parked when the season begins.
pub fn Site.start(self) -> Post {
  match self {
    :crescent => Post { x: 10, y: 11 }
    :sisters => Post { x: 16, y: 5 }
    :wall => Post { x: 7, y: 11 }
  }
}
