// What everyone in the shop may know about a possible product. A form shows the message that
// follows each `where`.

pub type ProductName = Text
  where not it.is_blank() and it.char_count() <= 80, "Enter a name of up to 80 characters."

pub type Description = Text where it.char_count() <= 500, "Keep this to 500 characters."

pub table Category | label: Str {
  homeware         | "Homeware"
  prints           | "Prints"
  stationery       | "Stationery"
  books            | "Books"
  bags             | "Bags"
  clothing         | "Clothing"
  jewelry          | "Jewelry"
  toys             | "Toys and games"
  replicas         | "Replicas"
  other            | "Other"
}

pub data Product { name: ProductName, category: Category = :other, description: Description = "" }
