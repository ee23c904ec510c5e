// The processes in /proc, which procfs.c reads. Its links lead anywhere, so the limits in
// package.stet could only let Stet's own calls read them by allowing every file.
import glue

// Where a process works, and what it runs or has open or mapped.
pub data Whereabouts {
  id: Int,
  name: List<u8>,
  paths: List<List<u8>>,  // from the top
  // For what a path can't be trusted to place: the inode number of a file, or those of a folder and
  // of all the folders above it.
  inodes: List<Int>,
}

pub port Procfs {
  // Lists the other processes that may have something below the folder whose real path is `top`,
  // with only the inodes that are on `device`. One that ends or may not be inspected is left out.
  list(top: [u8], device: Int) -> List<Whereabouts> fails glue.LibraryError
}
