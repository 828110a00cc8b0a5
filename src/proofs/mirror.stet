// Why a chart's mirrored passes are passes of the mirrored chart.
part of passes

spec fn is_image(image: Bead, bead: Bead, width: Int) -> Bool {
  image.color == bead.color
    and image.place.row == bead.place.row
    and image.place.column + bead.place.column == width + 1
}

spec fn are_images(images: [Bead], beads: [Bead], width: Int) -> Bool {
  images.size == beads.size
    and every index, image in images { is_image(image, beads[index], width) }
}

spec fn are_mirrored_cells(images: [Cell], cells: [Cell], width: Int) -> Bool {
  opaque
  images.size == cells.size and every index, image in images {
    cell = cells[cells.size - 1 - index]
    image.is_new == cell.is_new and is_image(image.bead, cell.bead, width)
  }
}

spec fn is_mirrored_pass(image: Pass, pass: Pass, width: Int) -> Bool {
  image.sweep == pass.sweep
    and image.parents == pass.parents
    and are_mirrored_cells(image.cells, pass.cells, width)
}

proof fn mirroring_keeps_new_beads(images: [Cell], cells: [Cell], width: Int, image: Bead) {
  require are_mirrored_cells(images, cells, width)
  claim new_beads(images).count_of(image)
    == new_beads(cells).count(bead => is_image(image, bead, width))

  unfold are_mirrored_cells(images, cells, width)
  if cells.size > 0 {
    mirroring_keeps_new_beads(images[1..], cells[..cells.size - 1], width, image)
  }
}

proof fn mirroring_keeps_count(
  passes: [Pass],
  beads: [Bead],
  images: [Pass],
  mirrored: [Bead],
  width: Int,
  image: Bead,
) {
  require every bead: Bead { times_picked(passes, bead) == beads.count_of(bead) }
  require are_images(mirrored, beads, width), images.size == passes.size
  require every index, pass in passes { is_mirrored_pass(images[index], pass, width) }
  claim times_picked(images, image) == mirrored.count_of(image)

  prove every index, pass in passes {
    new_beads(images[index].cells).count_of(image)
      == new_beads(pass.cells).count(bead => is_image(image, bead, width))
  } by {
    mirroring_keeps_new_beads(images[index].cells, pass.cells, width, image)
  }

  prove every bead: Bead {
    if is_image(image, bead, width) { times_picked(images, image) == mirrored.count_of(image) }
  } by {
    prove every index, pass in passes {
      new_beads(images[index].cells).count_of(image) == new_beads(pass.cells).count_of(bead)
    }

    prove times_picked(images, image) == times_picked(passes, bead)
  }
}

proof fn mirroring_keeps_zigzag(images: [Cell], cells: [Cell], width: Int) {
  require are_mirrored_cells(images, cells, width), is_unbroken(cells)
  claim is_unbroken(images) and are_starting_rows(images) == are_starting_rows(cells)
  claim every image in images {
    any cell in cells {
      image.is_new == cell.is_new and is_image(image.bead, cell.bead, width)
    }
  }
}

proof fn mirroring_keeps_footing(
  passes: [Pass],
  beads: [Bead],
  images: [Pass],
  mirrored: [Bead],
  width: Int,
  at: Int,
) {
  require 0 <= at < passes.size, has_footing(passes[at], at, passes, beads)
  require are_images(mirrored, beads, width), images.size == passes.size
  require every index, pass in passes { is_mirrored_pass(images[index], pass, width) }
  claim has_footing(images[at], at, images, mirrored)

  mirroring_keeps_zigzag(images[at].cells, passes[at].cells, width)
  prove builds_on_parents(images[at], images) by {
    prove every image in images[at].cells {
      every cell in passes[at].cells {
        every index, pass in passes {
          if is_image(image.bead, cell.bead, width) and picks_up(pass.cells, cell.bead.place) {
            picks_up(images[index].cells, image.bead.place)
          }
        }
      }
    }
  }
}

proof fn mirroring_keeps_passes(
  passes: [Pass],
  beads: [Bead],
  images: [Pass],
  mirrored: [Bead],
  width: Int,
) {
  require are_passes_of(passes, beads),
    are_images(mirrored, beads, width),
    images.size == passes.size
  require every index, pass in passes { is_mirrored_pass(images[index], pass, width) }
  claim are_passes_of(images, mirrored)

  prove every index, image in images { has_footing(image, index, images, mirrored) } by {
    mirroring_keeps_footing(passes, beads, images, mirrored, width, index)
  }

  prove every image: Bead { times_picked(images, image) == mirrored.count_of(image) } by {
    mirroring_keeps_count(passes, beads, images, mirrored, width, image)
  }
}
