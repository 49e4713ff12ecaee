// The cells of the table of sites, which the report and the legend each lay out in their own way.
import ./holdings { Holding }
import ./names
import ./sites { Site }
import ./survey { Survey }

table Column | heading: Str {
  site       | "Site"
  animals    | "Animals"
  variants   | "Variants"
  absent     | "Not in captivity"
  only_here  | "Only here"
  set_aside  | "Set aside"
}

// `site` is an index into the survey's sites.
pub data Row { site: Size, cells: List<Text> }

pub data SiteTable { headings: List<Text>, rows: List<Row> }

pub fn SiteTable.of(survey: Survey) -> SiteTable {
  columns = Column.all.filter(column => column != :set_aside or not survey.set_aside.is_empty())
  rows = holdings.of(survey).map(holding => {
    site = survey.sites.list[holding.site]
    Row { site: holding.site, cells: columns.map(column => cell(column, site, holding)) }
  })

  SiteTable { headings: columns.map(column => copy column.heading), rows }
}

fn cell(column: Column, site: Site, holding: Holding) -> Text {
  match column {
    :site => names.shown(site.name)
    :animals => "{holding.animals}"
    :variants => "{holding.variants}"
    :absent => if site.is_captive { "captive" } else { "{holding.absent}" }
    :only_here => if site.is_captive { "-" } else { "{holding.only_here}" }
    :set_aside => "{holding.set_aside}"
  }
}

// Returns the headings, and then each row's cells.
pub fn SiteTable.grid(self) -> List<List<Text>> { [@headings] + @rows.map(row => row.cells) }
