// Where a claim or a recount can be, and what people can do to it. src/dispute.stet and
// src/recount.stet say who may, and when.

pub type Stage =
  | with_workmate
  | with_contractor
  | approved
  | refused      // by the workmate
  | turned_down  // by the contractor
  | withdrawn
  | struck_out

pub fn Stage.is_open(self) -> Bool { self is :with_workmate | :with_contractor }

pub type Move = agree | refuse | approve | turn_down | withdraw | strike_out

pub type RecountStage = open | approved | refused | withdrawn

// Several shearers may have to answer a recount, so each answer names the stand that it's for.
pub type RecountMove = agree(Size) | refuse(Size) | approve | withdraw
