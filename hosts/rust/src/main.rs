//! Checks three sample orders, and prints what comes back.
use importer::{bad_order, exported_order, good_order, order_schema, repair_report, report};
use stet_recordcheck::ALL_REPAIRS;

fn main() -> Result<(), Box<dyn std::error::Error>> {
    let schema = order_schema()?;
    let outcomes = [
        schema.check(&good_order())?,
        schema.check(&bad_order())?,
        schema.check_with_limit(&bad_order(), 1)?,
    ];

    for outcome in outcomes {
        println!("{}", report(&outcome).join("\n"));
    }

    let outcome = schema.check_with_repairs(&exported_order(), &ALL_REPAIRS)?;
    println!("{}", repair_report(&outcome).join("\n"));
    Ok(())
}
