// Damages a store in ways that leave every checksum right, so that only its structure is wrong.
import ./header { Header }
import ./memory { Files }
import ./page { Page }

pub fn page_of(files: Files, number: page.Number) -> Page {
  :settled(found) = page.inspect(number, files.read(:pages, page.offset(number), page.size))
    else panic("the store is at rest")

  found
}

pub fn set_page(edit files: Files, number: page.Number, content: Page) {
  files.apply(:write(:pages, page.offset(number), content.settled_bytes(number)))
}

pub fn header_of(files: Files) -> Header { header.decode(page_of(files, header.number)) }

pub fn set_header(edit files: Files, fields: Header) {
  set_page(edit files, header.number, fields.to_page(page_of(files, header.number).version))
}
