import test_tabs { BrowserTab, css }

// The numbers on the plates, from C–G round to F–C.
pub fn plates(tab: BrowserTab) -> Text { tab.texts(css(".plate text")).join(" ") }

pub fn wolf_report(tab: BrowserTab) -> Text { tab.texts(css(".wolf-report strong")).join("") }

pub const meantone = "−165 −165 −165 −165 −165 −165 −165 −165 +1095 −165 −165 −165"
pub const equal = "−60 −60 −60 −60 −60 −60 −60 −60 −60 −60 −60 −60"
