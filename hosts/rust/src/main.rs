//! Checks two sample orders, and prints what comes back.
use importer::{bad_order, good_order, order_schema};
use stet_recordcheck::Outcome;

fn main() -> Result<(), Box<dyn std::error::Error>> {
    let schema = order_schema()?;
    for order in [good_order(), bad_order()] {
        match schema.check(&order)? {
            Outcome::Cleaned(order) => println!("Ready to store:\n  {order:?}"),
            Outcome::Rejected { errors, .. } => {
                println!("Sent back to the partner:");
                for error in errors {
                    println!("  {error}");
                }
            }
        }
    }

    Ok(())
}
