// What's open over the page. The clock waits for it to close.
import ../catalogue { Fitting }

pub type Overlay = bin(Fitting) | guide

pub var shown: Overlay? = none

pub fn open(chosen: Overlay) { @shown = chosen }
pub fn close() { @shown = none }
