// A chapter as it's saved.

pub type Title = Text
  where not it.is_blank() and it.char_count() <= 80, "Enter a title of up to 80 characters."

pub type PageCount = Int where 1 <= it <= 120, "A chapter has from 1 to 120 pages."

pub data Chapter {
  title: Title,
  page_count: PageCount,  // Pages are numbered from 1.
  first_deadline: Moment,
  deadline: Moment,
}
