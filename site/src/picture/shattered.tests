import ../rules/dig { Dig }
import ../rules/setup { Setup }
import ../rules/sheet
import ../rules/slate { Slate, Strike }
import ../samples { Sample }

pub fn fossils() -> Dig {
  Dig(sheet.parse(Sample.fossils.text()), Setup { outcome: 6, success: "yes", smallest: 1 })
}

// The fossil slab, with every piece struck down to this depth.
pub fn shattered(depth: Int) -> Slate {
  var slate = fossils().slab
  for _ in 0..depth {
    slate = slate.after(slate.pieces.map(piece => Strike { place: piece.place }))
  }

  slate
}
