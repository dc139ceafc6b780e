// Dora's two screens for a funeral, and what they show.
import test_tabs { BrowserTab, css }
import ./office { Office }

pub fn open_funeral(home: Office) -> BrowserTab { home.dora.open_tab("/funerals/{home.id}") }

pub fn open_plan(home: Office) -> BrowserTab { home.dora.open_tab("/funerals/{home.id}/plan") }

// The advice in the banner that says where a funeral stands.
pub fn banner(tab: BrowserTab) -> Text { tab.texts(css(".next-step p")).join("") }

// The titles of the parts whose cards have that mark.
pub fn parts_marked(tab: BrowserTab, mark: Str) -> List<Text> {
  marked = tab.texts(css(".booking")).filter(card => card.contains(mark))
  tab.texts(css(".booking h3")).filter(title => marked.any(card => card.contains(title)))
}

pub fn relatives(tab: BrowserTab) -> List<Text> { tab.texts(css(".relatives li")) }

pub fn preview(tab: BrowserTab) -> Text { tab.texts(css(".change-preview")).join("") }
