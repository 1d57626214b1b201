//! Reads amounts from text.

use std::error::Error;
use stet_estate::Money;

/// Reads an amount such as "19.90", with at most two digits after the point.
///
/// `Money`'s own `parse` allows extra zeros, so it reads "41.000" as 41.00, though whoever wrote that
/// may have meant 41,000.
pub fn parse(text: &str) -> Result<Money, Box<dyn Error>> {
    let amount = text.parse()?;
    let (_, fraction) = text.split_once('.').unwrap_or_default();
    if fraction.bytes().take_while(u8::is_ascii_digit).count() > 2 {
        return Err("give at most two digits after the point, as in 41000.00".into());
    }
    Ok(amount)
}
