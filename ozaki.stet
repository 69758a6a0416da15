// Multiplies matrices of doubles on an accelerator that can only multiply bytes.

pub module

part matrix, accelerator
