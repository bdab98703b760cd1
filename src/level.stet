// Metres above the datum, exact to the millimetre.
pub type Level = Decimal(3)
