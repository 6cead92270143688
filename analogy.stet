// Solves analogies between sequences, such as "walk is to walked as talk is to what?".

pub module

import ./proportion

pub type Piece<S> = proportion.Piece<S>
pub type Term = proportion.Term
pub type Solution<S> = proportion.Solution<S>
