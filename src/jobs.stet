// A job asks for the answer to one part of a line. It lasts until that part is answered, passed on,
// amended or removed.
import ./values { Goods, LineKey }

pub data Job { line: LineKey, version: Int, goods: Goods }
