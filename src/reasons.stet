// Why a waiting job can't start, whatever is free.
import json { Json }

pub type Reason = dependency | quota | user

// One value for each reason.
pub data ByReason<T> { dependency: T, quota: T, user: T }
pub ByReason<T: Json> is Json

pub fn ByReason.of<T>(self, reason: Reason) -> edit T {
  match reason {
    :dependency => @dependency
    :quota => @quota
    :user => @user
  }
}

pub fn for_each_reason<T>(value: fn(Reason) -> T) -> ByReason<T> {
  ByReason { dependency: value(:dependency), quota: value(:quota), user: value(:user) }
}
