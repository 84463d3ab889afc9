// Lists of strings and integers, packed into bytes.

pub module

import ./value

pub type Value = value.Value
