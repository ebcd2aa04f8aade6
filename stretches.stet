// A shared arena that gives each thread a private stretch, sized from its recent appetite.

pub module

import ./blocks

pub type Address = blocks.Address
pub type Record = blocks.Record
pub type Walk = blocks.Walk
