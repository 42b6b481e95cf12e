// What the sample book and the frame's skein share about the browser's storage.
import page

// Unlike `:local`, this area outlasts a crash of the browser.
pub const area = page.StorageArea.unsent

// The page can't tell which of the two is why a save was refused.
pub const why_refused = "The browser's storage is full or switched off."
