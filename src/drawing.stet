// Reads a map's bundles and totals from its page.
import ./brackets { find_brackets }
import ./bundles { Bundle, has_distinct_names, index_by_title, pair_views }
import ./misleading {
  refuse_boxed_titles, refuse_sides_in_notes, refuse_stray_rows, refuse_two_numbers,
  refuse_wide_spacing,
}
import ./numbering { read_settings }
import ./page { Page }
import ./total_reading { misses_none, read_totals }
import ./totals { Total }
import ./views { find_views }

pub data Drawing { bundles: List<Bundle>, totals: List<Total> }

// Only a map's first flaw is reported, so users see the order of these steps. A map that passes
// them all can still be refused by `plan_widening`, if a total has no room, or by `listing`, if a
// tube has no address.
pub fn read_drawing(page: Page) -> Drawing {
  // Each bundle has its own name, and is what both of its views show.
  claim if succeeds { has_distinct_names(result.bundles) }
  claim if succeeds {
    every bundle in result.bundles { bundle.is_read_from(page) }
  }

  // No view is left out, or taken for the other end.
  claim if succeeds {
    every view in find_views(page) {
      any bundle in result.bundles { bundle.has_view(view) }
    }
  }

  // No total is left out, and each is read as it's printed.
  claim if succeeds { misses_none(result.totals, page) }
  claim if succeeds {
    every total in result.totals { total.is_read_from(page) }
  }

  refuse_boxed_titles(page)
  views = find_views(page)  // This refuses a wrong title, frame, symbol or row.
  refuse_stray_rows(page, views)
  names = views.map(view => view.bundle)
  views_by_title = index_by_title(views)  // This refuses a repeated view, or a map that has none.

  brackets = find_brackets(page)
  settings = read_settings(brackets, names)  // This refuses one that's wrong, repeated or in ( ).
  bundles = pair_views(views_by_title, settings)  // This refuses a lone view, or two that disagree.
  for bundle in bundles {
    refuse_two_numbers(page, bundle)
    refuse_wide_spacing(bundle)
  }

  totals = read_totals(brackets, bundles)  // This refuses one that's wrong or in ( ).
  refuse_sides_in_notes(page, bundles, settings, totals)
  Drawing { bundles, totals }
}
