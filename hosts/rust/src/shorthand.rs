//! Short ways to write shapes and values. A real service would make its values from what it parsed.
use stet_recordcheck::{Field, Presence, RangeInt, RangeSize, RecordShape, Shape, Value};

pub fn record<const N: usize>(members: [(&str, Value); N]) -> Value {
    Value::Record(members.into_iter().map(|(name, value)| (name.into(), value)).collect())
}

pub fn text(text: &str) -> Value {
    Value::Text(text.into())
}

pub fn text_shape(min: usize, max: usize) -> Shape {
    Shape::Text(RangeSize { min: Some(min), max: Some(max) })
}

pub fn integer_shape(min: i64, max: i64) -> Shape {
    Shape::Integer(RangeInt { min: Some(min), max: Some(max) })
}

pub fn list_shape(item: Shape, min: usize) -> Shape {
    Shape::List { item: Box::new(item), length: RangeSize { min: Some(min), max: None } }
}

pub fn record_shape(fields: Vec<Field>) -> Shape {
    Shape::Record(RecordShape::with_defaults(fields))
}

pub fn required(name: &str, shape: Shape) -> Field {
    Field { name: name.into(), shape, presence: Presence::Required }
}

pub fn optional(name: &str, shape: Shape) -> Field {
    Field { name: name.into(), shape, presence: Presence::Optional }
}

pub fn defaulted(name: &str, shape: Shape, default: Value) -> Field {
    Field { name: name.into(), shape, presence: Presence::Default(default) }
}

/// A field with just one allowed value, which tells alternatives apart.
pub fn tag(name: &str, word: &str) -> Field {
    required(name, Shape::OneOf(vec![text(word)]))
}
