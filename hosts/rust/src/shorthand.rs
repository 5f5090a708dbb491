//! Short ways to write shapes and values. A real service would make its values from what it parsed.
use stet_recordcheck::{
    Comparison, Field, Need, Presence, RangeInt, RangeSize, RecordShape, Relation, Shape, Value,
};

pub fn record<const N: usize>(members: [(&str, Value); N]) -> Value {
    Value::Record(members.into_iter().map(|(name, value)| (name.into(), value)).collect())
}

pub fn text(text: &str) -> Value {
    Value::Text(text.into())
}

pub fn text_shape(min: usize, max: usize) -> Shape {
    Shape::Text(RangeSize { min: Some(min), max: Some(max) })
}

pub fn integer_shape(min: i64, max: i64) -> Shape {
    Shape::Integer(RangeInt { min: Some(min), max: Some(max) })
}

pub fn list_shape(item: Shape, min: usize) -> Shape {
    Shape::List { item: Box::new(item), length: RangeSize { min: Some(min), max: None } }
}

pub fn record_shape(fields: Vec<Field>) -> Shape {
    Shape::Record(RecordShape::with_defaults(fields))
}

/// A record whose field `left` has to be in this relation to its field `right`.
pub fn comparing(fields: Vec<Field>, left: &str, relation: Relation, right: &str) -> Shape {
    let comparisons = vec![Comparison { left: left.into(), relation, right: right.into() }];
    Shape::Record(RecordShape { comparisons, ..RecordShape::with_defaults(fields) })
}

/// A record that has to have the field `needs` if it has `field`.
pub fn needing(fields: Vec<Field>, field: &str, needs: &str) -> Shape {
    let needs = vec![Need { field: field.into(), needs: needs.into() }];
    Shape::Record(RecordShape { needs, ..RecordShape::with_defaults(fields) })
}

pub fn named(name: &str) -> Shape {
    Shape::Named(name.into())
}

pub fn required(name: &str, shape: Shape) -> Field {
    Field { name: name.into(), shape, presence: Presence::Required }
}

pub fn optional(name: &str, shape: Shape) -> Field {
    Field { name: name.into(), shape, presence: Presence::Optional }
}

pub fn defaulted(name: &str, shape: Shape, default: Value) -> Field {
    Field { name: name.into(), shape, presence: Presence::Default(default) }
}

/// A field with just one allowed value, which tells alternatives apart.
pub fn tag(name: &str, word: &str) -> Field {
    required(name, Shape::OneOf(vec![text(word)]))
}
