// What a check of a whole catalog finds.

pub data Report { titles: Size, shortlists: List<BusyPrefix>, word_lists: List<BusyPrefix> = [] }
pub data BusyPrefix { prefix: Text, covered: Size, listed: Size }
