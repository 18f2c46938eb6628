// A case's evidence as plain values, and the rules for what it supports.
import json { Json }
import sql { Row }

pub type Stance = supports | contradicts
pub Stance is Json
pub Stance is Row
