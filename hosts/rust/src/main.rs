//! Checks two sample orders, and prints what comes back.
use importer::{bad_order, good_order, order_schema, report};

fn main() -> Result<(), Box<dyn std::error::Error>> {
    let schema = order_schema()?;
    let outcomes = [
        schema.check(&good_order())?,
        schema.check(&bad_order())?,
        schema.check_with_limit(&bad_order(), 1)?,
    ];

    for outcome in outcomes {
        println!("{}", report(&outcome).join("\n"));
    }

    Ok(())
}
