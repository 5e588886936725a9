// Tables to try the page with. All of their figures are invented.
import ../setting/layout { Caption }
import ./guess { guess_source }
import ./source { Source }

pub table Sample | label: Str {
  occupations    | "Occupations, far too wide"
  grain          | "Grain prices, with uneven decimals"
  estimates      | "Regression results, as a long list"
}

const occupations_file: Str = embed "samples/occupations.csv"
const grain_file: Str = embed "samples/grain.csv"
const estimates_file: Str = embed "samples/estimates.csv"

pub fn Sample.source(self) -> Source {
  match self {
    :occupations => Source {
      ..guess_source(occupations_file),
      names: ["", "", "Sex", "Occupation"],
    }
    :grain => Source { ..guess_source(grain_file), names: ["", "", "Year", "Season"] }
    :estimates => guess_source(estimates_file)
  }
}

pub fn Sample.caption(self) -> Caption {
  match self {
    :occupations => Caption {
      number: "Table 4.2",
      title: "The occupied population by region, year, sex and occupation, 1890–1920 (thousands)",
      note: "* Estimated, since the returns were lost. A dash means fewer than fifty people. All figures are invented.",
    }
    :grain => Caption {
      number: "Table 7",
      title: "Grain prices at five markets through the dearth of 1770–72 (florins a measure)",
      note: "Two dots mean that no price was recorded. All figures are invented.",
    }
    :estimates => Caption {
      number: "Table A.3",
      title: "Returns to schooling in three cohorts",
      note: "* p < 0,05. ** p < 0,01. All figures are invented.",
    }
  }
}
